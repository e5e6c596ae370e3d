import ./driver { Driver }
import ./inputs {
  backspace, control_z, down, end_key, escape, home, left, page_down, page_up, paste, right, up,
}
import ./model { Model, Noun, Plan }
import ./samples { clamp, clamp_and_spring, method, on_any }

test "a gap appears as it's typed, and goes when it's mended" {
  var editor = Driver.new([])
  editor.press("\rA [clamp] with the [jaw]")
  expect editor.shows("1 claim, 1 gap") and editor.shows("'the jaw' hasn't been introduced.")
  editor.press("{left.repeat(6)}{backspace.repeat(3)}a")
  expect editor.texts() == ["A [clamp] with a [jaw]"] and editor.shows("1 claim, no gaps")
}

test "letters are text while editing, and commands afterward" {
  var editor = Driver.new([])
  editor.press("\rq\nq{escape}")
  expect editor.texts() == ["q\nq"] and not editor.session.has_quit()
  editor.press("q")
  expect editor.session.has_quit()
}

test "the arrows choose a claim, or while editing a row" {
  var editor = Driver.new(["one", "two\nrows"])
  editor.press("{down}\r{up}!")
  expect editor.texts() == ["one", "two!\nrows"]
}

test "Ctrl-Z undoes typing" {
  var editor = Driver.new(["A"])
  editor.press("\rbc{control_z}")
  expect editor.texts() == ["A"]
}

test "a paste's line breaks are plain ones" {
  var editor = Driver.new([])
  editor.press("{each("", "\r")}{paste("a\r\nb\rc")}")
  expect editor.texts() == ["a\nb\nc"]
}

test "Tab goes round the gaps" {
  var editor = Driver.new(clamp)
  for next in ["[spring]", "[jaw]", "[spring]"] {
    editor.press("\t")
    expect editor.app.selected == 4 and editor.app.editor.after_cursor.starts_with(next)
  }

  var sound = Driver.new(clamp[..2])
  sound.press("\t")
  expect sound.shows("There are no gaps.")
}

test "the gap at the caret is in sight, however many come before it" {
  var editor = Driver.new([List.filled_by(20, i => "the [part{i}]").join(" ")])
  editor.press("\t")
  for i in 0..20 {
    expect editor.shows("'the part{i}' hasn't")
    editor.press("\t")
  }
}

// Returns the rows of the panel on the right, without the blank ones.
fn inherited(edit editor: Driver) -> List<Text> {
  rows = editor.frame().text().lines().filter(line => line.ends_with("│"))
  cells = rows.map(row => row.trim_suffix("│").split_text("│").last() else panic("it has a border"))
  cells.filter(cell => not cell.is_blank()).map(cell => Text(cell.trim()))
}

test "the panel shows each inherited part, how a reference to it would fare, and the wording" {
  var editor = Driver.new(clamp, (200, 24))
  editor.press("\t")
  expect inherited(edit editor) == [
    "From claim 1",
    "✓ clamp",
    "✓ frame",
    "✓ fixed jaw",
    "From claim 2",
    "▸✗ spring (some chains)",
    "From claim 3",
    "✗ movable jaw (some chains)",
    "1. {clamp[0]}",
    "2. {clamp[1]}",
    "3. {clamp[2]}",
  ]
}

// Returns the rows for the parts that claim `source` gives to the end of claim `number`.
fn model_rows(model: Model, number: Int, source: Int) -> List<Text> {
  end = model.claims[number - 1].said.size
  rows = model.claims[source - 1].said.filter(said => said.is_new).map(said => {
    counts = model.counts(number, end, said.noun)
    match (counts.has(0), counts.any(count => count > 1)) {
      (false, false) => "✓ {said.noun.label}"
      (true, false) => "✗ {said.noun.label} (some chains)"
      (false, true) => "✗ {said.noun.label} (ambiguous)"
      (true, true) => "✗ {said.noun.label} (some chains, ambiguous)"
    }
  })

  heading = if source == number { "Earlier in this claim" } else { "From claim {source}" }
  if rows.is_empty() { [] } else { [heading] + rows }
}

test "the panel shows all that the model inherits, and ticks only what would pass" (plan: Plan) {
  set_time_limit(120s)
  model = Model.of(plan)
  number = (model.claims.find_max_by(each => each.parents.size) else panic("it has claims")) + 1
  texts = model.texts()
  widest = texts.map(text => text.size).max() else panic("it has claims")
  var editor = Driver.new(texts, (3 * widest + 150, model.claims.sum(each => each.said.size) + 30))
  editor.press(down.repeat(number - 1))

  // The rules leave the order of the claims open, so it's taken from the wording that's shown.
  shown = inherited(edit editor)
  order = shown.filter_map(row => row.cut('.').0.to_int())
  expect order.sorted() == model.ancestors(number)
  expected = (order + [number]).flat_map(source => model_rows(model, number, source))
    + order.map(source => "{source}. {texts[source - 1]}")
  expect shown == if expected.is_empty() { ["Nothing yet."] } else { expected }
}

test "the panel has every part and every claim of a long chain" {
  texts = List.filled_by(40, i => "A [part{i + 1}]{if i == 0 { "" } else { " of claim {i}" }}")
  var editor = Driver.new(texts + ["Of claim 40"], (120, 170))
  editor.press(down.repeat(40))
  expect inherited(edit editor)
    == List.filled_by(40, i => i + 1).flat_map(n => ["From claim {n}", "✓ part{n}"])
      + List.filled_by(40, i => "{i + 1}. {texts[i]}")
}

test "the panel follows the caret within a claim" {
  var editor = Driver.new(["A [jaw] and a [fixed jaw]"])
  expect inherited(edit editor) == ["Earlier in this claim", "✗ jaw (ambiguous)", "✓ fixed jaw"]
  editor.press(left)
  expect inherited(edit editor) == ["Earlier in this claim", "✓ jaw"]
  editor.press("\r{home}")
  expect inherited(edit editor) == ["Nothing yet."]
}

test "the panel's ticks and its pointer see past a hyphen" {
  var editor = Driver.new(["A [bolt] and a [T-bolt], the [bolt]"])
  expect inherited(edit editor) == ["Earlier in this claim", "▸✗ bolt (ambiguous)", "▸✓ T-bolt"]
}

test "the panel pages through a long inheritance" {
  var editor = Driver.new([List.filled_by(40, i => "a [part{i}]").join(" "), "Of claim 1"])
  editor.press(down)
  expect not editor.shows("✓ part39")
  editor.press(page_down.repeat(5))
  expect editor.shows("✓ part39") and editor.app.selected == 2
  editor.press(page_up.repeat(5))
  expect editor.shows("✓ part0") and not editor.shows("✓ part39")
}

test "the panel doesn't guess through a broken chain" {
  var editor = Driver.new(["A [jaw] of claim 7"])
  expect editor.shows("can't be worked out") and not editor.shows("✓")
}

fn has_lit_border(edit editor: Driver, title: Str) -> Bool {
  editor.frame()
    .runs()
    .any(row => row.any(run => run.text.contains(title) and run.style.color is :cyan))
}

test "only the panel that takes the keys has a lit border" {
  var editor = Driver.new(clamp)
  expect has_lit_border(edit editor, "4 claims") and not has_lit_border(edit editor, "Claim 1")
  editor.press("\r")
  expect has_lit_border(edit editor, "Editing") and not has_lit_border(edit editor, "4 claims")
}

test "the last of many gaps can be reached" {
  var editor = Driver.new([List.filled_by(150, i => "the [part{i}]").join(" ")])
  editor.press("\r{home}")
  expect editor.shows("'the part0' hasn't")
  editor.press(end_key)
  expect editor.shows("'the part149' hasn't")
}

test "the list marks just the claims that have gaps, and underlines just the gaps" {
  var editor = Driver.new(["A [jaw]", "The [jaw] on the [pin] of claim 1", "Of claim 4", "A [pin]"])
  rows = editor.frame().text().lines()[1..5].map(row => row.contains("✗"))
  expect rows == [false, true, true, false]
  underlined = editor.frame().runs().flat_map(row => row.filter(run => run.style.underline))
  expect underlined.map(run => run.text) == ["[pin]", "claim 4"]
}

test "Tab reaches each parent that points forward" {
  var editor = Driver.new(["Of claims 2 to 8", "B", "C", "D", "E", "F", "G", "H"])
  editor.press("\t".repeat(7))
  expect editor.shows("Its parent, claim 8, comes after it.")
}

// Returns the text of the panel of gaps, without its spaces.
fn gaps_shown(edit editor: Driver) -> Text {
  screen = editor.frame().text()
  panel = screen.cut_text("Gaps in claim").1 else panic("it has that panel")
  cells = panel.lines().filter_map(row => row.strip_prefix("│")).map(row => row.cut_text("│").0)
  cells.join("").replace("┃", "").replace(" ", "")
}

test "Tab shows the whole of every gap in turn, however many share a place" {
  springs = List.filled_by(each(2, 8), i => "a [number {i} compression spring]").join(", ")
  var editor = Driver.new(
    [
      "Start",
      "Of claims 3 to 8, the [spring] on the [pin]",
      springs,
      "D",
      "E",
      "F",
      "G",
      "The \u{600}[x]",
    ],
    each((80, 24), (64, 30), (132, 43)),
  )
  for _ in 0..2 {
    for gap in editor.app.review.gaps.flat_map(found => found) {
      editor.press("\t")
      expect gaps_shown(edit editor).contains(gap.problem.message().replace(" ", ""))
    }
  }
}

test "words that are set aside are counted on the screen, and aren't among the panel's parts" {
  var editor = Driver.new([method])
  expect editor.shows("1 claim, 1 gap, 2 set aside")
  expect inherited(edit editor) == ["Earlier in this claim", "✓ method"]
}

test "while marking, the panel shows what's inherited at the phrase" {
  var editor = Driver.new(["A [clamp].", "Of claim 1, with a jaw, a [pin], a pad and a [nut]."])
  editor.press("m")
  expect inherited(edit editor) == ["From claim 1", "✓ clamp", "1. A [clamp]."]
  editor.press("\r")
  expect inherited(edit editor)
    == ["From claim 1", "✓ clamp", "Earlier in this claim", "✓ jaw", "✓ pin", "1. A [clamp]."]
}

test "the bottom line has the keys for marking, until it stops" {
  var editor = Driver.new(["A clamp."])
  editor.press("m")
  expect editor.frame().text().lines()[23].trim() == keys.marking_help
  expect has_lit_border(edit editor, "Marking claim 1")
    and not has_lit_border(edit editor, "1 claim")
  editor.press(escape)
  expect editor.shows(keys.browsing_help) and editor.offered() == ""
}

test "all of an offer is in sight, far down a long claim" {
  var editor = Driver.new(["{"line\n".repeat(30)}a long\nsteel bar of\nred\nmore"])
  editor.press("m")
  expect editor.offered() == "long steel bar"
  editor.press(right.repeat(2))
  expect editor.offered() == "long steel bar of red"
}

test "the help covers m and the minus" {
  var editor = Driver.new(["A"])
  editor.press("?")
  expect editor.shows("mark each phrase") and editor.shows("[-steps]") and editor.shows("quit. The")
}

test "'any preceding claim' is colored as a citation, and inherits from each claim before it" {
  var editor = Driver.new(clamp_and_spring + [on_any], (200, 24))
  editor.press("{down}{down}")
  expect editor.shows("3 claims, no gaps")
  expect inherited(edit editor) == [
    "From claim 1",
    "✓ clamp",
    "✓ base",
    "From claim 2",
    "✗ spring (some chains)",
    "1. {clamp_and_spring[0]}",
    "2. {clamp_and_spring[1]}",
  ]
  cited = editor.frame().runs().flat_map(row => row.filter(run => run.style.color is :magenta))
  expect Set.of(cited.map(run => run.text)).keys() == ["claim 1", "any preceding claim"]
}

test "the help covers 'any preceding claim'" {
  var editor = Driver.new(["A"])
  editor.press("?")
  expect editor.shows("any preceding claim names every claim before this one as a parent")
}

test "forty claims of 'any preceding claim' have no gaps, and the last can be typed in" {
  texts = clamp_and_spring[..1] + List.filled(39, Text("The [clamp] of any preceding claim."))
  var editor = Driver.new(texts)
  expect editor.shows("40 claims, no gaps")
  editor.press("{end_key}\r the [pin]")
  expect editor.shows("40 claims, 1 gap") and editor.shows("Gaps in claim 40")
}
