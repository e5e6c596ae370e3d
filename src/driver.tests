// Runs the view with no terminal, for the tests of the screen and its keys.
import extra/term_ui as ui
import extra/tui { Frame }
import ./app { App }
import ./draft { Draft }
import ./view

pub const up = "\x1b[A"
pub const down = "\x1b[B"
pub const right = "\x1b[C"
pub const left = "\x1b[D"
pub const home = "\x1b[H"
pub const escape = "\x1b"
pub const backspace = "\x7f"

pub const clamp: List<Text> = [
  "A [clamp] comprising a [frame] and a [fixed jaw] on the [frame].",
  "The [clamp] of claim 1, with a [spring].",
  "The [clamp] of claim 1, with a [movable jaw].",
  "The [clamp] of claim 2 or 3, wherein the [spring] presses the [jaw].",
]

pub const clamp_and_vise: List<Text> = [
  "A [clamp] with a [jaw].",
  "The [clamp] of claim 1, with a [pin].",
  "A [vise] with a [jaw].",
]

pub const clamp_and_spring: List<Text> = [
  "A [clamp] with a [base].",
  "The [clamp] of claim 1, with a [spring].",
]

pub const clamps: List<Text> = clamp_and_spring
  + ["The [clamp] of claim 2, with a [pad].", "The [clamp] of claim 1, with a [pin]."]

pub const on_any = "The [clamp] of any preceding claim, wherein the [base] is steel."

pub const method =
  "A [method] comprising the [-steps] of drilling a [-hole] and tapping the [hole]."

pub const half_marked =
  "A [clamp] comprising a [base], wherein the swivel pad is brass and said two pins are steel."

pub const unmarked: List<Text> = [
  "A clamp comprising a fixed jaw extending from a base, and a plurality of teeth on the fixed jaw.",
  "The clamp of claim 1, wherein the swivel pad is brass.",
]

pub const kit =
  "A [kit] comprising a clamp of claim 1 and a vise of claim 3, wherein the [jaw] is steel."

pub const combines =
  "It combines or limits its parents, but they were checked only as alternatives. Check it by hand."

pub data Driver { app: App, session: ui.Session }

pub fn Driver.new(texts: [Text], size: (Int, Int) = (80, 24)) -> Driver {
  Driver { app: App.new(Draft.of(copy texts)), session: ui.Session.new(size, view.theme) }
}

pub fn Driver.press(edit self, keys: Str) {
  @session.send_keys(keys)
  _ = @frame()
}

pub fn Driver.frame(edit self) -> Frame {
  @session.render((edit provider) => with ui.View = edit provider { view.show(edit @app) })
}

pub fn Driver.shows(edit self, text: Str) -> Bool { @frame().text().contains(text) }

// Returns the words that are highlighted on the screen, with single spaces.
pub fn Driver.offered(edit self) -> Text {
  runs = @frame().runs().flat_map(row => row.filter(run => run.style == view.offer_style))
  runs.map(run => run.text.trim()).join(" ")
}

pub fn Driver.texts(self) -> List<Text> { @app.draft.texts }
