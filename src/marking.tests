// Marking by m, from the keys to the screen.
import unicode
import ./driver { Driver }
import ./inputs {
  backspace, click_on, control_z, down, end_key, enter, escape, home, left, page_down, paste, right,
  shift_down, tab, up, wheel_down,
}
import ./samples { unmarked }
import ./wordings { Measure, Piece, Preceding }

const finished = "Nothing more to mark."

// Presses each key, and checks what's highlighted after it.
fn expect_offers(edit editor: Driver, steps: [(Str, Str)]) {
  for (key, words) in steps {
    editor.press(key)
    expect editor.offered() == words
  }
}

test "m offers each phrase in turn, and Enter marks it" {
  var editor = Driver.new(unmarked)
  expect_offers(edit editor, [
    ("m", "clamp"),
    (enter, "fixed jaw extending"),
    (left, "fixed jaw"),
    (enter, "base"),
    (enter, "teeth"),
    (enter, "fixed jaw"),
    (enter, "clamp"),
    (enter, "swivel pad"),
    (enter, ""),
  ])
  expect editor.shows(finished)
    and editor.texts() == [
      "A [clamp] comprising a [fixed jaw] extending from a [base], and a plurality of [teeth] on the [fixed jaw].",
      "The [clamp] of claim 1, wherein the [swivel pad] is brass.",
    ]
  expect editor.messages() == ["2: 'the swivel pad' hasn't been introduced along claims 1 → 2."]
}

test "m takes a size into a name, so a bolt of another size doesn't pass" {
  var editor = Driver.new([
    "A clamp with a 1/4 inch bolt, a 3 mm pin and a 5 mm pin.",
    "The clamp of claim 1, wherein the 3/8 inch bolt is steel and the 5 mm pin is brass.",
  ])
  editor.press("m{enter.repeat(7)}")
  expect editor.texts() == [
    "A [clamp] with a [1/4 inch bolt], a [3 mm pin] and a [5 mm pin].",
    "The [clamp] of claim 1, wherein the [3/8 inch bolt] is steel and the [5 mm pin] is brass.",
  ]
  expect editor.messages() == ["2: 'the 3/8 inch bolt' hasn't been introduced along claims 1 → 2."]
}

test "m offers all of a fraction or a range, and Left keeps it and one word" {
  var editor = Driver.new([
    "A clamp with two 3 mm pins, a pair of 1/4 inch bolts, a 2 to 4 mm gap and a 30° chamfer.",
  ])
  expect_offers(edit editor, [
    ("m", "clamp"),
    (tab, "3 mm pins"),
    (tab, "1/4 inch bolts"),
    (left.repeat(2), "1/4 inch"),
    (enter, "2 to 4 mm gap"),
    ("u", "1/4 inch bolts"),
    (tab, "2 to 4 mm gap"),
    (tab, ""),
  ])
}

test "Tab goes on, Right adds words, and minus sets them aside" {
  var editor = Driver.new(["A shaft with an axis of rotation, the same being level."])
  editor.press("m\t{right.repeat(3)}\r")
  expect editor.shows("1 claim, 1 gap")
  editor.press("-")
  expect editor.texts() == ["A shaft with an [axis of rotation], the [-same] being level."]
  expect editor.shows("1 claim, no gaps, 1 set aside") and editor.shows(finished)
}

test "marking starts at the selected claim, and leaves its citation alone" {
  var editor =
    Driver.new(unmarked + ["The clamp of claim 1 or 2, wherein it weighs 2 kg, with two pins."])
  expect_offers(edit editor, [
    ("{down}{down}m", "clamp"),
    (right.repeat(2), "clamp of"),
    (left.repeat(2), "clamp"),
    (enter, "pins"),
    (enter, ""),
  ])
  expect editor.texts()
    == unmarked + ["The [clamp] of claim 1 or 2, wherein it weighs 2 kg, with two [pins]."]
  expect editor.app.draft.parents(3) == [1, 2]
}

test "Right never takes in a word of 'any preceding claim'" {
  wording = each(Preceding.all).text
  var editor = Driver.new(["A [clamp].", "The clamp of {wording}, with a pin."])
  expect_offers(edit editor, [("m", "clamp"), (right.repeat(7), "clamp of"), (enter, "pin")])
  expect editor.texts()[1] == "The [clamp of] {wording}, with a pin."
  expect editor.app.draft.parents(2) == [1]
}

test "with nothing to mark, m says so and changes nothing" {
  texts: List<Text> = ["A [clamp] with a hardened [face].", "Of claim 1."]
  var editor = Driver.new(texts)
  editor.press("m")
  expect editor.shows(finished) and editor.texts() == texts and editor.app.selected == 1
  editor.press("u")
  expect editor.shows("There's nothing to undo.")
}

test "a phrase inside another is offered, unless it was marked with that one" {
  (keys, words) = each((tab, "pins"), ("{left}{left}{left}\r", "pins"), (enter, "pad"))
  var editor = Driver.new(["A base carries two pins, a pad"])
  editor.press("m{keys}")
  expect editor.offered() == words
}

test "other keys, a paste and the wheel do nothing while marking" {
  var editor = Driver.new(unmarked)
  editor.press("m")
  screen = editor.frame().text()
  for keys in [
    "x",
    "d",
    "q",
    "n",
    "m",
    "r",
    "e",
    "?",
    "+",
    "[",
    " ",
    backspace,
    "\n",
    control_z,
    up,
    down,
    home,
    end_key,
    shift_down,
    paste("-\r"),
    wheel_down,
  ] {
    editor.press(keys)
    expect editor.frame().text() == screen and editor.offered() == "clamp"
  }

  expect editor.texts() == unmarked
    and not editor.session.has_quit()
    and not editor.app.wants_export
}

test "Page Down scrolls the panel while marking, and the offer stays" {
  forty = List.filled_by(40, at => "a [part {at + 1}]").join(", ")
  var editor = Driver.new(["A [clamp] with {forty}.", "The [clamp] of claim 1, with a pin."])
  editor.press("m")
  expect not editor.shows("✓ part 40")
  editor.press(page_down.repeat(5))
  expect editor.shows("✓ part 40") and editor.offered() == "pin"
  editor.press(enter)
  expect editor.texts()[1] == "The [clamp] of claim 1, with a [pin]."
}

test "Esc stops marking, and so does a click on another claim" {
  var editor = Driver.new(unmarked)
  editor.press("m{each(Text(escape), click_on(2))}")
  expect editor.offered() == ""
  editor.press("\rm")
  expect editor.app.is_editing and editor.offered() == ""
}

test "each mark is one step to undo" {
  var editor = Driver.new(["A jaw, a pad, a pin"])
  editor.press("m\r\t-u")
  expect editor.texts() == ["A [jaw], a pad, a pin"]
  editor.press("u")
  expect editor.texts() == ["A jaw, a pad, a pin"]
}

test "u takes back the last mark, and offers its phrase afresh" {
  var editor = Driver.new(unmarked)
  editor.press("m\r{left}\ru")
  one_mark: List<Text> = [unmarked[0].replace("A clamp", "A [clamp]"), unmarked[1]]
  expect editor.texts() == one_mark and editor.offered() == "fixed jaw extending"
  editor.press("xdq")
  expect editor.texts() == one_mark and not editor.session.has_quit()
  editor.press(escape)
  editor.press("u")
  expect editor.texts() == unmarked
  editor.press("r")
  expect editor.texts() == one_mark
}

test "u goes back past skipped phrases and into earlier claims, but not past m" {
  var editor = Driver.new(["A jaw", "A pad, a pin", "A nut, a red bolt"])
  editor.press("m\r{escape}")
  expect_offers(edit editor, [
    ("mu", "pad"),
    ("-\t\r", "red bolt"),
    ("u", "nut"),
    ("u", "pad"),
    ("\t\t\t{left}u", "red"),
  ])
  expect editor.texts() == ["A [jaw]", "A pad, a pin", "A nut, a red bolt"]
  expect editor.shows("u undo  Esc stop")
}

test "once m has marked them, a reference passes only if a part of its size was introduced" {
  (new, known) = each([
    ("a", "the"),
    ("two", "said two"),
    ("a pair of", "each"),
    ("at least one", "the at least one"),
    ("one set of", "the set of"),
  ])
  (size, keys) = (each(Measure.all), each(enter, "{left.repeat(5)}{enter}"))
  for other in Measure.all {
    text = "With {new} {size.text} mm pins on {known} {other.text} mm pins."
    var editor = Driver.new([text])
    editor.press("m{keys}{keys}")
    noun = if keys == enter { "mm pins" } else { "mm" }
    missing: List<Text> = if other == size {
      []
    } else {
      ["1: 'the {other.text} {noun}' hasn't been introduced."]
    }

    expect (text, editor.messages()) == (text, missing)
    expect editor.app.offer is none
  }
}

table Press | keys: Str {
  mark      | enter
  set_aside | "-"
  skip      | tab
  shorten   | left
  lengthen  | right
}

type Pieces = List<Piece> where it.size <= 30

fn expect_only_offer_marked(edit editor: Driver, press: Press) {
  shown = editor.offered()
  (before, number) = (editor.app.draft, editor.app.selected)
  words = editor.app.offer?.span() else panic("it's marking")
  text = before.text(number)
  expect shown == unicode.words(words.of(text)).join(" ")

  var expected = copy before.texts
  if press is :mark | :set_aside {
    expected[number - 1].insert(words.end, "]")
    expected[number - 1].insert(words.start, if press is :mark { "[" } else { "[-" })
  }

  editor.press(press.keys)
  expect editor.texts() == expected and editor.app.draft.parents(number) == before.parents(number)
  if press is :mark | :set_aside {
    mentions = editor.app.review.outlines[number - 1].mentions
    made = mentions.first_where(each => each.span.start == words.start) else panic("it's a mark")
    expect made.label == shown and (made.role is :set_aside) == (press is :set_aside)
  }
}

test "whatever the wording, a mark goes around the highlighted words, and changes no parent" (
  claims: [Pieces; 3],
  presses: List<Press>,
) {
  set_time_limit(120s)
  texts = claims.map(pieces => wordings.joined(pieces))
  var editor = Driver.new(texts, (600, 80))
  for press in presses {
    if editor.app.offer is none { editor.press("{home}m") }
    if editor.app.offer is none { break }
    expect_only_offer_marked(edit editor, press)
  }

  editor.press(escape)
  editor.press("u".repeat(presses.size))
  expect editor.texts() == texts
}
