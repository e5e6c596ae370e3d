// Adding, moving and deleting a claim, from the keys to the screen.
import ./driver { Driver }
import ./inputs { down, up }
import ./report
import ./samples { clamp, clamp_and_vise, clamps, combines, half_marked, kit }

test "d starts a dependent claim, after the others in its family" {
  var editor = Driver.new(["A [clamp].", "Of claim 1.", "A [vise].", "Of claim 3."])
  editor.press("dit is red.\r")
  expect editor.texts() == [
    "A [clamp].",
    "Of claim 1.",
    "The [clamp] of claim 1, wherein it is red.",
    "A [vise].",
    "Of claim 4.",
  ]
}

test "n starts an empty claim after the selected one" {
  var editor = Driver.new(["A", "B", "C of claim 2"])
  editor.press("nNew\r")
  expect editor.texts() == ["A", "New", "B", "C of claim 3"] and editor.app.selected == 2
}

test "a move says which claims now point forward" {
  var editor = Driver.new(clamp)
  editor.press("++")
  expect editor.app.selected == 3 and editor.shows("A parent now points forward in claims 1 and 2.")
  expect editor.texts()[3].starts_with("The [clamp] of claim 1 or 2,")
  editor.press(up)
  expect editor.shows("Its parent, claim 3, comes after it.")
  editor.press("{down}---")
  expect editor.texts() == clamp and not editor.shows("forward")
}

test "a move names a claim that points forward, whatever other gaps it has" {
  var editor = Driver.new(["A", "The [lost] of claim 1"])
  editor.press("+")
  expect editor.shows("A parent now points forward in claim 1.")
}

test "x deletes a claim, unless another builds on it" {
  var editor = Driver.new(clamp)
  editor.press("x")
  expect editor.texts() == clamp
    and editor.shows("Claim 1 stays, as it's a parent of claims 2 and 3.")
  editor.press("{down.repeat(3)}xxxx")
  expect editor.texts() == clamp[..1] and editor.shows("A draft needs at least one claim.")
}

test "x says which claim it deleted, and how to bring it back" {
  var editor = Driver.new(clamps)
  editor.press("{down.repeat(3)}x")
  expect editor.texts() == clamps[..3]
    and editor.shows("Deleted claim 4. Press u to bring it back.")
}

test "a claim that combines two others is renumbered, and keeps its gap for Tab and the export" {
  var editor = Driver.new(clamp_and_vise + [kit])
  editor.press("{down}+\t")
  expect editor.texts()[3] == kit.replace("claim 3", "claim 2")
  expect editor.shows("4 claims, 1 gap") and editor.shows("It combines or limits its parents")
  expect editor.app.selected == 4 and editor.app.editor.after_cursor.starts_with("claim 2")
  expect report.write(editor.app.draft.value).contains("GAPS\n\nClaim 4: {combines}\n\n")
}

test "an unmarked phrase doesn't hold up renumbering, and has its gap for Tab and the export" {
  var editor = Driver.new(["A [vise].", half_marked])
  editor.press("+")
  expect editor.texts() == [half_marked, "A [vise]."] and editor.shows("2 claims, 2 gaps")
  for words in ["the swivel pad", "said two pins"] {
    editor.press("\t")
    message = "'{words}' isn't marked"
    expect editor.app.editor.after_cursor.starts_with(words) and editor.shows(message)
    expect report.write(editor.app.draft.value).contains("\nClaim 1: {message}")
  }
}
