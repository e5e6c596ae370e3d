// What the screen shows.
import extra/term_ui as ui
import extra/tui { Run, Style, StyledRange }
import ./app { App }
import ./chains { Verdict }
import ./keys
import ./parts { Role }
import ./review { Inheritance }

const muted = Style { dim: true }
const alarm = Style { color: :red, bold: true }
const gap_style = Style { color: :red, bold: true, underline: true }
pub const offer_style = Style { color: :yellow, reverse: true }

// The list keeps the widgets' focus even while a claim is edited, so `border` marks the active
// panel.
pub const theme = ui.Theme { focus: Style {} }

fn border(is_active: Bool) -> Style {
  if is_active { Style { color: :cyan, bold: true } } else { Style {} }
}

table mention_style(role: Role) -> Style {
  :introduction => Style { color: :green, bold: true }
  :reference    => Style { color: :cyan }
  :unclear      => gap_style
  :set_aside    => muted
}

// This runs several times for each key, so it changes the state only inside a handler.
pub fn show(edit app: App) {
  ui.intercept_keys(_ => {
    app.notices.clear()
    false
  })

  ui.row(height: :fill, () => {
    ui.column(width: :weighted(5), () => ui.with_size((columns, rows) => {
      claim_list(edit app)
      editor(edit app)
      gap_list(app, gap_list_height(app, columns, rows))
    }))

    ui.panel("Inherited at the caret", width: :weighted(3), () => inherited_list(app))
  })

  status_line(app)
  if app.shows_help { help() }
}

fn help() {
  ui.dialog("help", "Help (Esc closes it)", width: :fixed(74), () => {
    for (subject, meaning) in keys.guide {
      ui.row(() => {
        ui.label(subject, style: Style { bold: true }, width: :fixed(20))
        ui.text(meaning, width: :fill)
      })
    }
  })
}

fn claim_list(edit app: App) {
  ui.panel(app.review.summary(), height: :fill, border_style: border(app.is_browsing()), () => {
    before = app.selected - 1
    at = ui.list("claims", app.draft.count(), before, row => ui.row(() => {
      claim_row(app, row + 1)
      if ui.is_clicked() and row != before { app.select(row + 1) }
    }))

    // A nudge of the wheel mustn't end editing or marking, or the next keys would be commands.
    if at != before and app.is_browsing() { app.select(at + 1) }
  })
}

fn claim_row(app: App, number: Int) {
  has_gaps = not app.review.gaps[number - 1].is_empty()
  var runs: List<Run> = [
    Run { text: if has_gaps { "✗" } else { " " }, style: alarm },
    Run { text: "{number}. ".pad_start("{app.draft.count()}".size + 3) },
  ]
  runs += tui.styled_runs(app.draft.text(number).replace("\n", " "), highlights(app, number))
  ui.styled_text(runs, wraps: false)
}

fn highlights(app: App, number: Int) -> List<StyledRange> {
  cited = app.review.citations[number - 1].map(each => (each.span, Style { color: :magenta }))
  marked =
    app.review.outlines[number - 1].mentions.map(each => (each.span, mention_style(each.role)))
  faulty = app.review.gaps[number - 1].map(gap => (gap.span, gap_style))
  (cited + marked + faulty).map(((span, style)) => {
    StyledRange { start: span.start, end: span.end, style }
  })
}

table Mode | title: Str      | help: Str {
  browsing | "Claim"         | keys.browsing_help
  editing  | "Editing claim" | keys.editing_help
  marking  | "Marking claim" | keys.marking_help
}

fn mode_of(app: App) -> Mode {
  if app.is_browsing() { :browsing } else if app.is_editing { :editing } else { :marking }
}

fn editor(edit app: App) {
  ui.panel(
    "{mode_of(app).title} {app.selected}",
    height: :fill,
    border_style: border(not app.is_browsing()),
    () => ui.with_size((columns, rows) => {
      ui.intercept_keys(event => keys.handle(edit app, event, columns))
      hint = if app.draft.text(app.selected).is_empty() { example } else { "" }
      var styles = highlights(app, app.selected)
      if app.offer?.span() is some(words) {
        styles.push(StyledRange { start: words.start, end: words.end, style: offer_style })
      }

      (lines, caret) =
        app.editor.visible_rows(columns, rows, styles, [Run { text: hint, style: muted }])
      ui.canvas((edit frame) => {
        for row, line in lines { frame.put_row(0, row, line) }

        // A block cursor would look like one more letter of the offer.
        if app.offer is none { frame.cursor = caret }
      })
    }),
  )
}

const example = "Put part names in brackets: A [clamp] with a [jaw], the [jaw] being flat."

// The panel grows to fit a long message, while that leaves each of the other two a few rows.
fn gap_list_height(app: App, columns: Size, rows: Size) -> Size {
  (least, left_for_others, borders, scroll_bar) = (6, 10, 2, 1)
  nearest = app.nearest_gap() else return least
  message = Run { text: app.selected_gaps()[nearest].problem.message() }
  needed = tui.wrap([message], max(columns - borders - scroll_bar, 1)).size + borders
  max(min(needed, rows - left_for_others), least)
}

fn gap_list(app: App, height: Size) {
  found = app.selected_gaps()
  ui.panel("Gaps in claim {app.selected}", height: :fixed(height), () => {
    nearest = app.nearest_gap() else return ui.label("None.", style: muted)
    ui.scroll_list("gaps", found.size, takes_focus: false, at => {
      is_at_caret = found[at].span.start <= app.caret() <= found[at].span.end
      ui.text(found[at].problem.message(), style: Style { color: :red, bold: is_at_caret })
    })

    if ui.has_changed("nearest gap", "{app.selected} {nearest}") { ui.scroll_to("gaps", nearest) }
  })
}

// The parts come first, and then the wording of each claim that they come from.
fn inherited_list(app: App) {
  inheritance = app.review.inherited(app.selected, app.caret()) else return ui.text(
    "This can't be worked out until the chain of parents is mended.",
    style: muted,
  )

  Inheritance { parts: found, lineage, .. } = inheritance
  if found.is_empty() and lineage.is_empty() { return ui.label("Nothing yet.", style: muted) }
  ui.component("claim {app.selected}", () => {
    ui.scroll_list("inherited", found.size + lineage.size, takes_focus: false, at => {
      if at < found.size {
        part_row(app, inheritance, at)
      } else {
        wording(app, lineage[at - found.size])
      }
    })
  })
}

fn part_row(app: App, inheritance: Inheritance, at: Size) {
  part = inheritance.parts[at]
  if at == 0 or inheritance.parts[at - 1].number != part.number {
    ui.label(
      if part.number == app.selected {
        "Earlier in this claim"
      } else {
        "From claim {part.number}"
      },
      style: muted,
    )
  }

  reference = app.review.reference_at(app.selected, app.caret())
  is_meant = reference is some(mention) and parts.fits(mention.name, parts.name_of(part.label))
  standing = standing_of(app.review.verdict_on(inheritance, part))
  style = Style { color: standing.color }
  ui.styled_text([
    Run { text: "{if is_meant { "▸" } else { " " }}{standing.sign} ", style },
    Run { text: part.label, style: Style { bold: is_meant } },
    Run { text: standing.note, style },
  ])
}

// How a reference to a part would fare at the caret.
table Standing | sign: Str | note: Str                   | color: tui.Color {
  safe         | "✓"       | ""                          | :green
  partial      | "✗"       | " (some chains)"            | :yellow
  ambiguous    | "✗"       | " (ambiguous)"              | :red
  both         | "✗"       | " (some chains, ambiguous)" | :red
}

fn standing_of(verdict: Verdict) -> Standing {
  if verdict.passes() { return :safe }
  if verdict.ambiguous_along is none { return :partial }
  if verdict.missing_along is none { :ambiguous } else { :both }
}

fn wording(app: App, number: Int) {
  ui.label("")
  heading: List<Run> = [Run { text: "{number}. ", style: muted }]
  ui.styled_text(heading + tui.styled_runs(app.draft.text(number), highlights(app, number)))
}

fn status_line(app: App) {
  if app.save_trouble is some(reason) { ui.text("NOT SAVED: {reason}", style: alarm) }
  if app.notices.is_empty() { return ui.label(mode_of(app).help, style: muted) }

  // One notice keeps to the bottom row. Several take as many rows as they need to be read whole.
  told = Run { text: app.notices.join("\n"), style: Style { color: :yellow } }
  ui.styled_text([told], wraps: app.notices.size > 1)
}
