import ./driver { Driver }
import ./inputs {
  backspace, click_on, control_z, down, escape, left, page_down, paste, shift_down, shift_up, up,
  wheel_down,
}
import ./report
import ./review { Review }
import ./samples {
  clamp, clamp_and_spring, clamp_and_vise, clamps, combines, half_marked, kit, on_any, unmarked,
}
import ./wordings { Ending, Preceding }

test "d starts a dependent claim, after the others in its family" {
  var editor = Driver.new(["A [clamp].", "Of claim 1.", "A [vise].", "Of claim 3."])
  editor.press("dit is red.\r")
  expect editor.texts() == [
    "A [clamp].",
    "Of claim 1.",
    "The [clamp] of claim 1, wherein it is red.",
    "A [vise].",
    "Of claim 4.",
  ]
}

test "n starts an empty claim after the selected one" {
  var editor = Driver.new(["A", "B", "C of claim 2"])
  editor.press("nNew\r")
  expect editor.texts() == ["A", "New", "B", "C of claim 3"] and editor.app.selected == 2
}

test "a move says which claims now point forward" {
  var editor = Driver.new(clamp)
  editor.press("++")
  expect editor.app.selected == 3 and editor.shows("A parent now points forward in claims 1 and 2.")
  expect editor.texts()[3].starts_with("The [clamp] of claim 1 or 2,")
  editor.press(up)
  expect editor.shows("Its parent, claim 3, comes after it.")
  editor.press("{down}---")
  expect editor.texts() == clamp and not editor.shows("forward")
}

test "a move names a claim that points forward, whatever other gaps it has" {
  var editor = Driver.new(["A", "The [lost] of claim 1"])
  editor.press("+")
  expect editor.shows("A parent now points forward in claim 1.")
}

test "x deletes a claim, unless another builds on it" {
  var editor = Driver.new(clamp)
  editor.press("x")
  expect editor.texts() == clamp
    and editor.shows("Claim 1 stays, as it's a parent of claims 2 and 3.")
  editor.press("{down.repeat(3)}xxxx")
  expect editor.texts() == clamp[..1] and editor.shows("A draft needs at least one claim.")
}

test "Shift with an arrow moves a claim, as does =, and Ctrl-Z moves it back" {
  (number, key) = each((4, shift_up), (3, shift_down), (3, "="))
  var editor = Driver.new(clamps)
  editor.press("{down.repeat(number - 1)}{key}")
  expect editor.texts() == [clamps[0], clamps[1], clamps[3], clamps[2]]
  editor.press(control_z)
  expect editor.texts() == clamps
}

test "x says which claim it deleted, and how to bring it back" {
  var editor = Driver.new(clamps)
  editor.press("{down.repeat(3)}x")
  expect editor.texts() == clamps[..3]
    and editor.shows("Deleted claim 4. Press u to bring it back.")
}

test "each visit to the editor is one step to undo" {
  var editor = Driver.new(["A"])
  editor.press("\r b c\r\r d\ru")
  expect editor.texts() == ["A b c"]
  editor.press("uu")
  expect editor.texts() == ["A"] and editor.shows("There's nothing to undo.")
  editor.press("r\r!\rr")
  expect editor.texts() == ["A b c!"] and editor.shows("There's nothing to redo.")
}

test "the help covers the keys until it's closed" {
  var editor = Driver.new(["A", "B"])
  editor.press("?x{down}")
  expect editor.shows("introduces a part") and editor.texts() == ["A", "B"]
  editor.press("q")
  expect not editor.shows("introduces a part") and not editor.session.has_quit()
  expect editor.app.selected == 1
}

test "Esc, Enter and ? each close the help, and don't start editing" {
  var editor = Driver.new(clamps)
  editor.press("?")
  expect editor.shows("introduces a part")
  editor.press(each(escape, "\r", "?"))
  expect not editor.shows("introduces a part") and editor.app.is_browsing()
}

test "only a click on another claim takes the user away from editing" {
  var editor = Driver.new(["A", "B", "C"])
  editor.press("\r{page_down}{wheel_down}x")
  expect editor.texts() == ["Ax", "B", "C"]
  editor.press(click_on(3))
  expect editor.app.selected == 3 and not editor.app.is_editing
}

table Press | keys: Str {
  enter     | "\r"
  tab       | "\t"
  go_up     | up
  go_down   | down
  go_left   | left
  erase     | backspace
  new_line  | "\n"
  new       | "n"
  dependent | "d"
  delete    | "x"
  raise     | "-"
  lower     | "+"
  undo      | "u"
  redo      | "r"
  mark      | "m"
  control_z | control_z
  digit     | "2"
  bracket   | "["
  accent    | "\u{301}"
  cite      | paste(" of claim 3")
  cite_all  | paste(" of any preceding claim")
  refer     | paste(" the [é 顎]")
  page_down | page_down
  wheel     | wheel_down
}

type Side = Int where 0 <= it <= 90

test "whatever is pressed, the screen is up to date, and undo goes back to the start" (
  presses: List<Press>,
  columns: Side,
  rows: Side,
) {
  texts = clamp + unmarked
  var editor = Driver.new(texts, (columns, rows))
  for press in presses {
    editor.press(press.keys)
    expect editor.app.editor.text() == editor.app.draft.text(editor.app.selected)
    expect editor.app.review.gaps == Review.new(editor.app.draft.value).gaps
  }

  editor.press(escape)
  editor.press("u".repeat(presses.size))
  expect editor.texts() == texts
}

test "the keys work on a screen of any size" {
  var editor = Driver.new([], (each(0, 1, 3, 80), each(0, 1, 3, 8)))
  editor.press("\rA{up}{down}\rq")
  expect editor.texts() == ["A"] and editor.session.has_quit()
}

test "what's typed after Tab goes into the claim that has the gap" {
  var editor = Driver.new(["A [clamp].", "A vise with [jaw]."])
  editor.press("\r\ta fixed ")
  expect editor.texts() == ["A [clamp].", "A vise with a fixed [jaw]."]
}

test "editing lasts until the user ends it, and each claim visited is a step to undo" (
  presses: List<Press>,
) {
  var editor = Driver.new(clamp)
  editor.press("\r!")
  for press in presses.filter(each => each is not :enter) {
    (number, texts) = (editor.app.selected, editor.texts())
    editor.press(press.keys)
    expect editor.app.is_editing
    if editor.app.selected != number {
      editor.press("x\ru\r")
      expect editor.texts() == texts
    }
  }

  editor.press(click_on(editor.app.selected))
  expect editor.app.is_editing
}

test "adding a claim doesn't change how many pins a kit has" {
  var editor = Driver.new(["A", "B", "A kit of the clamp of claim 1 and 2 pins"])
  editor.press("n")
  expect editor.texts().last() == "A kit of the clamp of claim 1 and 2 pins"
}

// Each is followed by a parent, or ends a range, but isn't a usual way to say so.
const odd_links: List<Text> = [
  "; ",
  " ",
  " (or ",
  " or, alternatively, ",
  " or else ",
  " or of ",
  " of ",
  " or",
  " or\u{200b} ",
  " or claim",
  "--",
  "~",
  " up to ",
  " through to ",
  " to claims ",
  " up to claim ",
]

// None of these cites a claim, though it may look as if it does.
const odd_endings: List<Text> = [
  "", "wherein", " mounted on", " when closed", " (as above)", " and 3 pins", ", 3 pins",
  " and 3 [pins]", ", 3 or 4 [pins]", ", 3, 4 or 5 pins", " to 3 turns", " to 1/4 inch",
  ", 3,000 psi", ", 3 × 4 mm", ", 3-4.5 mm", ", 3 and 4 mm", " [+grease]",
]

test "a citation is read and renumbered as it was meant, or else it's flagged and left alone" {
  set_time_limit(120s)
  (word, link) = (each("claim", "claims"), each(odd_links + [", ", " or ", " and ", " to "]))
  is_range = link.contains("to") or link is "--" | "~"
  meant: List<Int> = if is_range { [2, 3, 4, 5] } else { [2, 5] }
  for ending in odd_endings {
    text = "Of {word} 2{link}5{ending}"
    var editor = Driver.new(["A", "B", "C", "D", "E", text])
    is_flagged = not editor.app.review.gaps[5].is_empty()
    if not is_flagged {
      expect "{text}: {editor.app.draft.parents(6)}" == "{text}: {meant}"
    }

    editor.press("n")
    if editor.texts().size == 7 {
      expect editor.texts()[6] == "Of {word} 3{link}6{ending}"
    } else {
      expect is_flagged and editor.texts()[5] == text and editor.shows("claim 6")
    }
  }
}

test "a number in doubt holds up just the changes that could rewrite it" {
  texts: List<Text> = ["A", "B", "C", "Of claim 1 and 3 pins"]
  var editor = Driver.new(texts)
  editor.press("{down}{each("n", "d", "x", "+", "-")}")
  expect editor.texts() == texts and editor.shows("which numbers in claim 4 are parents.")
  editor.press("\t")
  expect editor.shows("Is 3 a parent?")
  editor.press("nE\r")
  expect editor.texts() == texts + ["E"]
}

test "a claim can be deleted though its own number is in doubt" {
  var editor = Driver.new(["A", "Of claim 1 and 3 pins"])
  editor.press("{down}x")
  expect editor.texts() == ["A"]
}

test "a claim that combines two others is renumbered, and keeps its gap for Tab and the export" {
  var editor = Driver.new(clamp_and_vise + [kit])
  editor.press("{down}+\t")
  expect editor.texts()[3] == kit.replace("claim 3", "claim 2")
  expect editor.shows("4 claims, 1 gap") and editor.shows("It combines or limits its parents")
  expect editor.app.selected == 4 and editor.app.editor.after_cursor.starts_with("claim 2")
  expect report.write(editor.app.draft.value).contains("GAPS\n\nClaim 4: {combines}\n\n")
}

test "d names the part that its parent starts with" {
  (parent, subject) = each([
    ("A [clamp] with a [base].", "[clamp]"),
    ("[+Apparatus] with a [base].", "[Apparatus]"),
    ("A [+-5 V rail]", "[+-5 V rail]"),
    ("A [++5 V rail].", "[++5 V rail]"),
  ])
  var editor = Driver.new([parent])
  editor.press("d")
  expect editor.texts()[1] == "The {subject} of claim 1, wherein "
  expect editor.app.selected_gaps() == []
}

test "d says 'the invention' if its parent doesn't start with a part" {
  parent = each(
    "A clamp.",
    "A clamp comprising a [base].",
    "A [-method] of making a [clamp].",
    "A [-kind] of [+clamp]",
  )
  var editor = Driver.new([parent])
  editor.press("d")
  expect editor.texts()[1] == "The invention of claim 1, wherein "
}

test "the invention that d writes has a gap, as it isn't marked" {
  var editor = Driver.new(["A clamp comprising a [base]."])
  editor.press("d")
  expect editor.messages() == ["2: 'The invention' isn't marked, so it wasn't checked."]
}

// What can come before a claim's first mark.
table Lead   | text: Str             | is_word: Bool {
  article    | "A "                  | true
  number     | "2 "                  | true
  hyphenated | "Quick\u{2011}lock\n" | true
  accented   | "Be\u{301}ton "       | true
  possessive | "User's "             | true
  signs      | "\" - "               | false
  invisible  | "\u{200b} "           | false
}

table Sign  | text: Str {
  plus      | "+"
  minus     | "-"
  space     | " "
  invisible | "\u{200b}"
}

type Leads = List<Lead> where it.size <= 3

test "whatever a claim starts with, d refers to that very part, or else to none" (
  leads: Leads,
  signs: List<Sign>,
) {
  mark = "[{signs.map(sign => sign.text).join("")}5 V rail]"
  var editor = Driver.new(["{leads.map(lead => lead.text).join("")}{mark} on a [base]."])
  editor.press("d")
  [parent, dependent] = editor.app.review.outlines else panic("d adds a claim")
  if leads.count(lead => lead.is_word) > 1 or signs.first() == :minus {
    expect editor.texts()[1] == "The invention of claim 1, wherein "
  } else {
    expect dependent.mentions.map(each => (each.role, each.label))
      == [(:reference, parent.mentions[0].label)]
  }
}

test "an unmarked phrase doesn't hold up renumbering, and has its gap for Tab and the export" {
  var editor = Driver.new(["A [vise].", half_marked])
  editor.press("+")
  expect editor.texts() == [half_marked, "A [vise]."] and editor.shows("2 claims, 2 gaps")
  for words in ["the swivel pad", "said two pins"] {
    editor.press("\t")
    message = "'{words}' isn't marked"
    expect editor.app.editor.after_cursor.starts_with(words) and editor.shows(message)
    expect report.write(editor.app.draft.value).contains("\nClaim 1: {message}")
  }
}

test "a claim that's moved above a parent of 'any preceding claim' keeps it, and it's flagged" {
  texts = clamp_and_spring + [on_any]
  var editor = Driver.new(texts)
  editor.press("{down}{down}-")
  expect editor.texts()[1] == "The [clamp] of any of claims 1 or 3, wherein the [base] is steel."
  expect editor.shows("A parent now points forward in claim 2.")
  editor.press("u")
  expect editor.texts() == texts
}

test "the user is told when 'any preceding claim' is given numbers" {
  var editor = Driver.new(["A", "B", "C of any preceding claim", "D of any preceding claim"])
  editor.press("+")
  expect not editor.shows("To keep")
  editor.press("nNew")
  expect editor.texts()[3..] == ["C of any of claims 1 or 2", "D of any of claims 1, 2 or 4"]
  editor.press("\ruun")
  expect editor.shows("To keep the same parents, numbers replaced 'preceding' in 2 claims.")

  var lowered = Driver.new(["A", "B of any preceding claim", "C"])
  lowered.press("{down}+")
  expect lowered.texts()[2] == "B of claim 1" and lowered.shows("'preceding' in 1 claim.")
}

test "a move that points a parent forward and replaces 'any preceding claim' says both" {
  texts = clamp_and_spring + [
    "The [clamp] of any preceding claim, with a [pad].",
    "The [clamp] of any preceding claim, with a [pin].",
  ]
  var editor = Driver.new(texts)
  editor.press("{down}{down}+")
  expect editor.texts()[2..] == [
    "The [clamp] of any of claims 1, 2 or 4, with a [pin].",
    "The [clamp] of any of claims 1 or 2, with a [pad].",
  ]
  expect editor.shows("A parent now points forward in claim 3.")
  expect editor.shows("To keep the same parents, numbers replaced 'preceding' in 2 claims.")
  editor.press("u")
  expect editor.texts() == texts and not editor.shows("replaced")
  editor.press("rur")
  expect editor.shows("numbers replaced 'preceding' in 2 claims.")
}

test "both are shown whole, though many claims point forward" {
  forward = List.filled(40, Text("Of claim 43"))
  var editor = Driver.new([Text("A"), "Of any preceding claim"] + forward + ["B"])
  editor.press("+")
  expect editor.shows("numbers replaced 'preceding' in 1 claim.")
  expect editor.shows("points forward in claims 1, 3, 4,") and editor.shows("41 and 42.")
}

test "a claim 1 that says 'any preceding claim' stays first, or it would gain a parent" {
  texts: List<Text> = ["A of any preceding claim", "B"]
  var editor = Driver.new(texts)
  editor.press(each("+", "{down}-"))
  expect editor.texts() == texts
    and editor.shows("First reword claim 1, or its parents would change.")
  editor.press("nC\r")
  expect editor.texts().size == 3 and editor.texts()[0] == texts[0]
}

test "numbers that would run on from another citation aren't written" {
  texts: List<Text> = ["A", "Of claim 4 to any preceding claim", "C", "D"]
  var editor = Driver.new(texts)
  editor.press("n")
  expect editor.texts() == texts and editor.shows("First reword claim 2")
}

test "whatever follows 'any preceding claim' is left alone, or else it's flagged and holds up a change" {
  wording = each(Preceding.all).text
  spaced = odd_endings.map(each => each.replace("wherein", " wherein"))
  for ending in spaced
      + Ending.all.map(each => Text(each.text))
      + [" or 2", ", 2 to 3", ". 7 pins"] {
    text = "Of {wording}{ending}"
    var editor = Driver.new(["A", "B", "C", text])
    is_flagged = not editor.app.review.gaps[3].is_empty()
    editor.press("{down}{down}n")
    if editor.texts().size == 5 {
      expect editor.texts()[4].ends_with("of claims 1 to 3{ending}")
      expect editor.app.draft.parents(5) == [1, 2, 3]
      expect editor.app.review.gaps[4].is_empty() != is_flagged
    } else {
      expect is_flagged and editor.texts()[3] == text and editor.shows("numbers in claim 4")
    }
  }
}

table Reorder | keys: Str {
  go_up       | up
  go_down     | down
  raise       | "-"
  lower       | "+"
  new         | "n"
  delete      | "x"
  undo        | "u"
  redo        | "r"
}

type Reorders = List<Reorder> where it.size <= 20

test "whatever is moved, added or deleted, 'any preceding claim' keeps the parents that it had" (
  used: [Preceding?; 5],
  presses: Reorders,
) {
  names: List<Text> = ["A", "B", "C", "D", "E"]
  var editor = Driver.new(
    List.filled_by(5, at => "{names[at]}: of {used[at]?.text else "steel"}, with 2 pins")
  )
  for press in presses {
    editor.press(press.keys)
    editor.app.stop_editing()
    texts = editor.texts()
    for at, text in texts {
      first = names.find(Text(text.cut(':').0)) else continue
      parents = editor.app.draft.parents(at + 1).map(parent => Text(texts[parent - 1].cut(':').0))
      expect parents.sorted() == names[..if used[first] is none { 0 } else { first }]
      expect text.starts_with("{names[first]}: of ") and text.ends_with(", with 2 pins")
    }
  }
}

fn count_wordings(texts: [Text]) -> Int {
  texts.count(text => text.lower_ascii().contains("preceding"))
}

test "whichever key puts numbers for 'any preceding claim', the screen says so" (
  used: [Preceding?; 4],
  presses: Reorders,
) {
  var editor = Driver.new([Text("A")] + used.map(wording => "Of {wording?.text else "claim 1"}"))
  for press in presses {
    before = editor.texts()
    editor.press(press.keys)
    if editor.texts().size < before.size {
      // Only the claim that's gone can have lost the wording.
      expect count_wordings(editor.texts()) >= count_wordings(before) - 1
      continue
    }

    lost = count_wordings(before) - count_wordings(editor.texts())
    expect editor.shows("numbers replaced") == (lost > 0)
    if lost > 0 {
      expect editor.shows("'preceding' in {lost.with_noun("claim", "claims")}.")
    }

    editor.app.stop_editing()
  }
}
