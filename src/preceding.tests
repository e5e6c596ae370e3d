// "Any preceding claim" through a change of order: when it's given numbers, and what's told.
import ./driver { Driver }
import ./inputs { down, up }
import ./samples { clamp_and_spring, on_any }
import ./wordings { Ending, Preceding, odd_endings }

test "a claim that's moved above a parent of 'any preceding claim' keeps it, and it's flagged" {
  texts = clamp_and_spring + [on_any]
  var editor = Driver.new(texts)
  editor.press("{down}{down}-")
  expect editor.texts()[1] == "The [clamp] of any of claims 1 or 3, wherein the [base] is steel."
  expect editor.shows("A parent now points forward in claim 2.")
  editor.press("u")
  expect editor.texts() == texts
}

test "the user is told when 'any preceding claim' is given numbers" {
  var editor = Driver.new(["A", "B", "C of any preceding claim", "D of any preceding claim"])
  editor.press("+")
  expect not editor.shows("To keep")
  editor.press("nNew")
  expect editor.texts()[3..] == ["C of any of claims 1 or 2", "D of any of claims 1, 2 or 4"]
  editor.press("\ruun")
  expect editor.shows("To keep the same parents, numbers replaced 'preceding' in 2 claims.")

  var lowered = Driver.new(["A", "B of any preceding claim", "C"])
  lowered.press("{down}+")
  expect lowered.texts()[2] == "B of claim 1" and lowered.shows("'preceding' in 1 claim.")
}

test "a move that points a parent forward and replaces 'any preceding claim' says both" {
  texts = clamp_and_spring + [
    "The [clamp] of any preceding claim, with a [pad].",
    "The [clamp] of any preceding claim, with a [pin].",
  ]
  var editor = Driver.new(texts)
  editor.press("{down}{down}+")
  expect editor.texts()[2..] == [
    "The [clamp] of any of claims 1, 2 or 4, with a [pin].",
    "The [clamp] of any of claims 1 or 2, with a [pad].",
  ]
  expect editor.shows("A parent now points forward in claim 3.")
  expect editor.shows("To keep the same parents, numbers replaced 'preceding' in 2 claims.")
  editor.press("u")
  expect editor.texts() == texts and not editor.shows("replaced")
  editor.press("rur")
  expect editor.shows("numbers replaced 'preceding' in 2 claims.")
}

test "both are shown whole, though many claims point forward" {
  forward = List.filled(40, Text("Of claim 43"))
  var editor = Driver.new([Text("A"), "Of any preceding claim"] + forward + ["B"])
  editor.press("+")
  expect editor.shows("numbers replaced 'preceding' in 1 claim.")
  expect editor.shows("points forward in claims 1, 3, 4,") and editor.shows("41 and 42.")
}

test "a claim 1 that says 'any preceding claim' stays first, or it would gain a parent" {
  texts: List<Text> = ["A of any preceding claim", "B"]
  var editor = Driver.new(texts)
  editor.press(each("+", "{down}-"))
  expect editor.texts() == texts
    and editor.shows("First reword claim 1, or its parents would change.")
  editor.press("nC\r")
  expect editor.texts().size == 3 and editor.texts()[0] == texts[0]
}

test "numbers that would run on from another citation aren't written" {
  texts: List<Text> = ["A", "Of claim 4 to any preceding claim", "C", "D"]
  var editor = Driver.new(texts)
  editor.press("n")
  expect editor.texts() == texts and editor.shows("First reword claim 2")
}

test "whatever follows 'any preceding claim' is left alone, or else it's flagged and holds up a change" {
  wording = each(Preceding.all).text
  spaced = odd_endings.map(each => each.replace("wherein", " wherein"))
  for ending in spaced
      + Ending.all.map(each => Text(each.text))
      + [" or 2", ", 2 to 3", ". 7 pins"] {
    text = "Of {wording}{ending}"
    var editor = Driver.new(["A", "B", "C", text])
    is_flagged = not editor.app.review.gaps[3].is_empty()
    editor.press("{down}{down}n")
    if editor.texts().size == 5 {
      expect editor.texts()[4].ends_with("of claims 1 to 3{ending}")
      expect editor.app.draft.parents(5) == [1, 2, 3]
      expect editor.app.review.gaps[4].is_empty() != is_flagged
    } else {
      expect is_flagged and editor.texts()[3] == text and editor.shows("numbers in claim 4")
    }
  }
}

table Reorder | keys: Str {
  go_up       | up
  go_down     | down
  raise       | "-"
  lower       | "+"
  new         | "n"
  delete      | "x"
  undo        | "u"
  redo        | "r"
}

type Reorders = List<Reorder> where it.size <= 20

test "whatever is moved, added or deleted, 'any preceding claim' keeps the parents that it had" (
  used: [Preceding?; 5],
  presses: Reorders,
) {
  names: List<Text> = ["A", "B", "C", "D", "E"]
  var editor = Driver.new(
    List.filled_by(5, at => "{names[at]}: of {used[at]?.text else "steel"}, with 2 pins")
  )
  for press in presses {
    editor.press(press.keys)
    editor.app.stop_editing()
    texts = editor.texts()
    for at, text in texts {
      first = names.find(Text(text.cut(':').0)) else continue
      parents = editor.app.draft.parents(at + 1).map(parent => Text(texts[parent - 1].cut(':').0))
      expect parents.sorted() == names[..if used[first] is none { 0 } else { first }]
      expect text.starts_with("{names[first]}: of ") and text.ends_with(", with 2 pins")
    }
  }
}

fn count_wordings(texts: [Text]) -> Int {
  texts.count(text => text.lower_ascii().contains("preceding"))
}

test "whichever key puts numbers for 'any preceding claim', the screen says so" (
  used: [Preceding?; 4],
  presses: Reorders,
) {
  var editor = Driver.new([Text("A")] + used.map(wording => "Of {wording?.text else "claim 1"}"))
  for press in presses {
    before = editor.texts()
    editor.press(press.keys)
    if editor.texts().size < before.size {
      // Only the claim that's gone can have lost the wording.
      expect count_wordings(editor.texts()) >= count_wordings(before) - 1
      continue
    }

    lost = count_wordings(before) - count_wordings(editor.texts())
    expect editor.shows("numbers replaced") == (lost > 0)
    if lost > 0 {
      expect editor.shows("'preceding' in {lost.with_noun("claim", "claims")}.")
    }

    editor.app.stop_editing()
  }
}
