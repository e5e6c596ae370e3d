// The keys themselves: editing, undo, the help, the mouse, and any jumble of them.
import ./driver { Driver }
import ./inputs {
  backspace, click_on, control_z, down, escape, left, page_down, paste, shift_down, shift_up, up,
  wheel_down,
}
import ./review { Review }
import ./samples { clamp, clamps, unmarked }

test "Shift with an arrow moves a claim, as does =, and Ctrl-Z moves it back" {
  (number, key) = each((4, shift_up), (3, shift_down), (3, "="))
  var editor = Driver.new(clamps)
  editor.press("{down.repeat(number - 1)}{key}")
  expect editor.texts() == [clamps[0], clamps[1], clamps[3], clamps[2]]
  editor.press(control_z)
  expect editor.texts() == clamps
}

test "each visit to the editor is one step to undo" {
  var editor = Driver.new(["A"])
  editor.press("\r b c\r\r d\ru")
  expect editor.texts() == ["A b c"]
  editor.press("uu")
  expect editor.texts() == ["A"] and editor.shows("There's nothing to undo.")
  editor.press("r\r!\rr")
  expect editor.texts() == ["A b c!"] and editor.shows("There's nothing to redo.")
}

test "the help covers the keys until it's closed" {
  var editor = Driver.new(["A", "B"])
  editor.press("?x{down}")
  expect editor.shows("introduces a part") and editor.texts() == ["A", "B"]
  editor.press("q")
  expect not editor.shows("introduces a part") and not editor.session.has_quit()
  expect editor.app.selected == 1
}

test "Esc, Enter and ? each close the help, and don't start editing" {
  var editor = Driver.new(clamps)
  editor.press("?")
  expect editor.shows("introduces a part")
  editor.press(each(escape, "\r", "?"))
  expect not editor.shows("introduces a part") and editor.app.is_browsing()
}

test "only a click on another claim takes the user away from editing" {
  var editor = Driver.new(["A", "B", "C"])
  editor.press("\r{page_down}{wheel_down}x")
  expect editor.texts() == ["Ax", "B", "C"]
  editor.press(click_on(3))
  expect editor.app.selected == 3 and not editor.app.is_editing
}

table Press | keys: Str {
  enter     | "\r"
  tab       | "\t"
  go_up     | up
  go_down   | down
  go_left   | left
  erase     | backspace
  new_line  | "\n"
  new       | "n"
  dependent | "d"
  delete    | "x"
  raise     | "-"
  lower     | "+"
  undo      | "u"
  redo      | "r"
  mark      | "m"
  control_z | control_z
  digit     | "2"
  bracket   | "["
  accent    | "\u{301}"
  cite      | paste(" of claim 3")
  cite_all  | paste(" of any preceding claim")
  refer     | paste(" the [é 顎]")
  page_down | page_down
  wheel     | wheel_down
}

type Side = Int where 0 <= it <= 90

test "whatever is pressed, the screen is up to date, and undo goes back to the start" (
  presses: List<Press>,
  columns: Side,
  rows: Side,
) {
  texts = clamp + unmarked
  var editor = Driver.new(texts, (columns, rows))
  for press in presses {
    editor.press(press.keys)
    expect editor.app.editor.text() == editor.app.draft.text(editor.app.selected)
    expect editor.app.review.gaps == Review.new(editor.app.draft.value).gaps
  }

  editor.press(escape)
  editor.press("u".repeat(presses.size))
  expect editor.texts() == texts
}

test "the keys work on a screen of any size" {
  var editor = Driver.new([], (each(0, 1, 3, 80), each(0, 1, 3, 8)))
  editor.press("\rA{up}{down}\rq")
  expect editor.texts() == ["A"] and editor.session.has_quit()
}

test "what's typed after Tab goes into the claim that has the gap" {
  var editor = Driver.new(["A [clamp].", "A vise with [jaw]."])
  editor.press("\r\ta fixed ")
  expect editor.texts() == ["A [clamp].", "A vise with a fixed [jaw]."]
}

test "editing lasts until the user ends it, and each claim visited is a step to undo" (
  presses: List<Press>,
) {
  var editor = Driver.new(clamp)
  editor.press("\r!")
  for press in presses.filter(each => each is not :enter) {
    (number, texts) = (editor.app.selected, editor.texts())
    editor.press(press.keys)
    expect editor.app.is_editing
    if editor.app.selected != number {
      editor.press("x\ru\r")
      expect editor.texts() == texts
    }
  }

  editor.press(click_on(editor.app.selected))
  expect editor.app.is_editing
}
