// Runs the view with no terminal, for the tests of the screen and its keys.
import extra/term_ui as ui
import extra/tui { Frame }
import ./app { App }
import ./draft { Draft }
import ./listing { messages_in }
import ./view

pub data Driver { app: App, session: ui.Session }

pub fn Driver.new(texts: [Text], size: (Int, Int) = (80, 24)) -> Driver {
  Driver { app: App.new(Draft.of(copy texts)), session: ui.Session.new(size, view.theme) }
}

pub fn Driver.press(edit self, keys: Str) {
  @session.send_keys(keys)
  _ = @frame()
}

pub fn Driver.frame(edit self) -> Frame {
  @session.render((edit provider) => with ui.View = edit provider { view.show(edit @app) })
}

pub fn Driver.shows(edit self, text: Str) -> Bool { @frame().text().contains(text) }

// Returns the words that are highlighted on the screen, with single spaces.
pub fn Driver.offered(edit self) -> Text {
  runs = @frame().runs().flat_map(row => row.filter(run => run.style == view.offer_style))
  runs.map(run => run.text.trim()).join(" ")
}

pub fn Driver.texts(self) -> List<Text> { @app.draft.texts }

pub fn Driver.messages(self) -> List<Text> { messages_in(@app.review.value) }
