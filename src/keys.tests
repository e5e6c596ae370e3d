import ./driver { Driver }
import ./inputs {
  backspace, click_on, control_z, down, escape, left, page_down, paste, shift_down, shift_up, up,
  wheel_down,
}
import ./report
import ./review { Review }
import ./samples { clamp, clamp_and_vise, clamps, combines, half_marked, kit, unmarked }

test "d starts a dependent claim, after the others in its family" {
  var editor = Driver.new(["A [clamp].", "Of claim 1.", "A [vise].", "Of claim 3."])
  editor.press("dit is red.\r")
  expect editor.texts() == [
    "A [clamp].",
    "Of claim 1.",
    "The [clamp] of claim 1, wherein it is red.",
    "A [vise].",
    "Of claim 4.",
  ]
}

test "n starts an empty claim after the selected one" {
  var editor = Driver.new(["A", "B", "C of claim 2"])
  editor.press("nNew\r")
  expect editor.texts() == ["A", "New", "B", "C of claim 3"] and editor.app.selected == 2
}

test "a move says which claims now point forward" {
  var editor = Driver.new(clamp)
  editor.press("++")
  expect editor.app.selected == 3 and editor.shows("A parent now points forward in claims 1 and 2.")
  expect editor.texts()[3].starts_with("The [clamp] of claim 1 or 2,")
  editor.press(up)
  expect editor.shows("Its parent, claim 3, comes after it.")
  editor.press("{down}---")
  expect editor.texts() == clamp and not editor.shows("forward")
}

test "a move names a claim that points forward, whatever other gaps it has" {
  var editor = Driver.new(["A", "The [lost] of claim 1"])
  editor.press("+")
  expect editor.shows("A parent now points forward in claim 1.")
}

test "x deletes a claim, unless another builds on it" {
  var editor = Driver.new(clamp)
  editor.press("x")
  expect editor.texts() == clamp
    and editor.shows("Claim 1 stays, as it's a parent of claims 2 and 3.")
  editor.press("{down.repeat(3)}xxxx")
  expect editor.texts() == clamp[..1] and editor.shows("A draft needs at least one claim.")
}

test "Shift with an arrow moves a claim, as does =, and Ctrl-Z moves it back" {
  (number, key) = each((4, shift_up), (3, shift_down), (3, "="))
  var editor = Driver.new(clamps)
  editor.press("{down.repeat(number - 1)}{key}")
  expect editor.texts() == [clamps[0], clamps[1], clamps[3], clamps[2]]
  editor.press(control_z)
  expect editor.texts() == clamps
}

test "x says which claim it deleted, and how to bring it back" {
  var editor = Driver.new(clamps)
  editor.press("{down.repeat(3)}x")
  expect editor.texts() == clamps[..3]
    and editor.shows("Deleted claim 4. Press u to bring it back.")
}

test "each visit to the editor is one step to undo" {
  var editor = Driver.new(["A"])
  editor.press("\r b c\r\r d\ru")
  expect editor.texts() == ["A b c"]
  editor.press("uu")
  expect editor.texts() == ["A"] and editor.shows("There's nothing to undo.")
  editor.press("r\r!\rr")
  expect editor.texts() == ["A b c!"] and editor.shows("There's nothing to redo.")
}

test "the help covers the keys until it's closed" {
  var editor = Driver.new(["A", "B"])
  editor.press("?x{down}")
  expect editor.shows("introduces a part") and editor.texts() == ["A", "B"]
  editor.press("q")
  expect not editor.shows("introduces a part") and not editor.session.has_quit()
  expect editor.app.selected == 1
}

test "Esc, Enter and ? each close the help, and don't start editing" {
  var editor = Driver.new(clamps)
  editor.press("?")
  expect editor.shows("introduces a part")
  editor.press(each(escape, "\r", "?"))
  expect not editor.shows("introduces a part") and editor.app.is_browsing()
}

test "only a click on another claim takes the user away from editing" {
  var editor = Driver.new(["A", "B", "C"])
  editor.press("\r{page_down}{wheel_down}x")
  expect editor.texts() == ["Ax", "B", "C"]
  editor.press(click_on(3))
  expect editor.app.selected == 3 and not editor.app.is_editing
}

table Press | keys: Str {
  enter     | "\r"
  tab       | "\t"
  go_up     | up
  go_down   | down
  go_left   | left
  erase     | backspace
  new_line  | "\n"
  new       | "n"
  dependent | "d"
  delete    | "x"
  raise     | "-"
  lower     | "+"
  undo      | "u"
  redo      | "r"
  mark      | "m"
  control_z | control_z
  digit     | "2"
  bracket   | "["
  accent    | "\u{301}"
  cite      | paste(" of claim 3")
  cite_all  | paste(" of any preceding claim")
  refer     | paste(" the [é 顎]")
  page_down | page_down
  wheel     | wheel_down
}

type Side = Int where 0 <= it <= 90

test "whatever is pressed, the screen is up to date, and undo goes back to the start" (
  presses: List<Press>,
  columns: Side,
  rows: Side,
) {
  texts = clamp + unmarked
  var editor = Driver.new(texts, (columns, rows))
  for press in presses {
    editor.press(press.keys)
    expect editor.app.editor.text() == editor.app.draft.text(editor.app.selected)
    expect editor.app.review.gaps == Review.new(editor.app.draft.value).gaps
  }

  editor.press(escape)
  editor.press("u".repeat(presses.size))
  expect editor.texts() == texts
}

test "the keys work on a screen of any size" {
  var editor = Driver.new([], (each(0, 1, 3, 80), each(0, 1, 3, 8)))
  editor.press("\rA{up}{down}\rq")
  expect editor.texts() == ["A"] and editor.session.has_quit()
}

test "what's typed after Tab goes into the claim that has the gap" {
  var editor = Driver.new(["A [clamp].", "A vise with [jaw]."])
  editor.press("\r\ta fixed ")
  expect editor.texts() == ["A [clamp].", "A vise with a fixed [jaw]."]
}

test "editing lasts until the user ends it, and each claim visited is a step to undo" (
  presses: List<Press>,
) {
  var editor = Driver.new(clamp)
  editor.press("\r!")
  for press in presses.filter(each => each is not :enter) {
    (number, texts) = (editor.app.selected, editor.texts())
    editor.press(press.keys)
    expect editor.app.is_editing
    if editor.app.selected != number {
      editor.press("x\ru\r")
      expect editor.texts() == texts
    }
  }

  editor.press(click_on(editor.app.selected))
  expect editor.app.is_editing
}

test "a claim that combines two others is renumbered, and keeps its gap for Tab and the export" {
  var editor = Driver.new(clamp_and_vise + [kit])
  editor.press("{down}+\t")
  expect editor.texts()[3] == kit.replace("claim 3", "claim 2")
  expect editor.shows("4 claims, 1 gap") and editor.shows("It combines or limits its parents")
  expect editor.app.selected == 4 and editor.app.editor.after_cursor.starts_with("claim 2")
  expect report.write(editor.app.draft.value).contains("GAPS\n\nClaim 4: {combines}\n\n")
}

test "d names the part that its parent starts with" {
  (parent, subject) = each([
    ("A [clamp] with a [base].", "[clamp]"),
    ("[+Apparatus] with a [base].", "[Apparatus]"),
    ("A [+-5 V rail]", "[+-5 V rail]"),
    ("A [++5 V rail].", "[++5 V rail]"),
  ])
  var editor = Driver.new([parent])
  editor.press("d")
  expect editor.texts()[1] == "The {subject} of claim 1, wherein "
  expect editor.app.selected_gaps() == []
}

test "d says 'the invention' if its parent doesn't start with a part" {
  parent = each(
    "A clamp.",
    "A clamp comprising a [base].",
    "A [-method] of making a [clamp].",
    "A [-kind] of [+clamp]",
  )
  var editor = Driver.new([parent])
  editor.press("d")
  expect editor.texts()[1] == "The invention of claim 1, wherein "
}

test "the invention that d writes has a gap, as it isn't marked" {
  var editor = Driver.new(["A clamp comprising a [base]."])
  editor.press("d")
  expect editor.messages() == ["2: 'The invention' isn't marked, so it wasn't checked."]
}

// What can come before a claim's first mark.
table Lead   | text: Str             | is_word: Bool {
  article    | "A "                  | true
  number     | "2 "                  | true
  hyphenated | "Quick\u{2011}lock\n" | true
  accented   | "Be\u{301}ton "       | true
  possessive | "User's "             | true
  signs      | "\" - "               | false
  invisible  | "\u{200b} "           | false
}

table Sign  | text: Str {
  plus      | "+"
  minus     | "-"
  space     | " "
  invisible | "\u{200b}"
}

type Leads = List<Lead> where it.size <= 3

test "whatever a claim starts with, d refers to that very part, or else to none" (
  leads: Leads,
  signs: List<Sign>,
) {
  mark = "[{signs.map(sign => sign.text).join("")}5 V rail]"
  var editor = Driver.new(["{leads.map(lead => lead.text).join("")}{mark} on a [base]."])
  editor.press("d")
  [parent, dependent] = editor.app.review.outlines else panic("d adds a claim")
  if leads.count(lead => lead.is_word) > 1 or signs.first() == :minus {
    expect editor.texts()[1] == "The invention of claim 1, wherein "
  } else {
    expect dependent.mentions.map(each => (each.role, each.label))
      == [(:reference, parent.mentions[0].label)]
  }
}

test "an unmarked phrase doesn't hold up renumbering, and has its gap for Tab and the export" {
  var editor = Driver.new(["A [vise].", half_marked])
  editor.press("+")
  expect editor.texts() == [half_marked, "A [vise]."] and editor.shows("2 claims, 2 gaps")
  for words in ["the swivel pad", "said two pins"] {
    editor.press("\t")
    message = "'{words}' isn't marked"
    expect editor.app.editor.after_cursor.starts_with(words) and editor.shows(message)
    expect report.write(editor.app.draft.value).contains("\nClaim 1: {message}")
  }
}
