// Numbers that may or may not be parents, from their gap to the keys that they hold up.
import ./driver { Driver, down, home }

const clamps: List<Text> = driver.clamp_and_spring
  + ["The [clamp] of claim 2, with a [pad].", "The [clamp] of claim 1, with a [pin]."]

fn with_claim_5(text: Str) -> Driver { Driver.new(clamps + [Text(text)]) }

fn press_on(edit editor: Driver, number: Int, keys: Str) {
  editor.press("{home}{down.repeat(number - 1)}{keys}")
}

// Returns the message of each gap in the draft, without any advice after its question.
fn questions(editor: Driver) -> List<Text> {
  editor.app.review.gaps.flat_map(found => found.map(gap => Text(gap.problem.message().cut('?').0)))
}

fn expect_refused(edit editor: Driver, number: Int, keys: Str) {
  before = editor.texts()
  press_on(edit editor, number, keys)
  expect editor.texts() == before and editor.shows("which numbers in claim 5 are parents.")
}

test "a list's label isn't a parent, and a move doesn't swap it with one" {
  var editor = with_claim_5(
    each(
      "A [kit] comprising 1) the [clamp] of claim 4 and 2) a [wrench] for the [pin].",
      "A [kit] comprising 1) the [clamp] of claim 4, 2) a [wrench] for the [pin].",
      "A [kit] comprising\n  1. the [clamp] of claim 4 and\n  2. a [wrench] for the [pin].",
    )
  )
  expect editor.app.draft.parents(5) == [4] and questions(editor) == ["Is 2 a parent"]
  expect_refused(edit editor, 4, "-")
  expect_refused(edit editor, 3, "n")
}

test "a number that ends an aside or the claim is a parent, as is one before a lettered item" {
  text = each(
    "A [kit] with the [clamp] (of claim 2 or 4) and a [wrench].",
    "A [kit] with the [clamp] of claims 2 and 4.",
    "A [kit] comprising a) the [clamp] of claim 4 and b) a [wrench].",
  )
  var editor = with_claim_5(text)
  expect questions(editor) == []
  press_on(edit editor, 4, "-")
  expect editor.texts()[4] == text.replace("4", "3")
}
