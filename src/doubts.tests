// Numbers that may or may not be parents, from their gap to the keys that they hold up.
import ./app { App }
import ./draft { Draft }
import ./driver { Driver }
import ./gaps { Problem }
import ./inputs { down, home }
import ./samples { clamps }
import ./wordings { Closer, Filler, Link, Number, Opening, Stop, Wording, odd_endings, odd_links }

fn with_claim_5(text: Str) -> Driver { Driver.new(clamps + [Text(text)]) }

fn press_on(edit editor: Driver, number: Int, keys: Str) {
  editor.press("{home}{down.repeat(number - 1)}{keys}")
}

// Returns claim 5's message about these numbers in doubt.
fn asks_about(numbers: Str) -> Text {
  "5: Is {numbers} a parent? Put 'claim' before a parent, "
    + "and a word such as 'with' or 'about' before a quantity."
}

fn expect_refused(edit editor: Driver, number: Int, keys: Str) {
  before = editor.texts()
  press_on(edit editor, number, keys)
  expect editor.texts() == before
    and editor.shows("First make it clear which numbers in claim 5 are parents.")
}

test "a list's label isn't a parent, and a move doesn't swap it with one" {
  var editor = with_claim_5(
    each(
      "A [kit] comprising 1) the [clamp] of claim 4 and 2) a [wrench] for the [pin].",
      "A [kit] comprising 1) the [clamp] of claim 4, 2) a [wrench] for the [pin].",
      "A [kit] comprising\n  1. the [clamp] of claim 4 and\n  2. a [wrench] for the [pin].",
    )
  )
  expect editor.app.draft.parents(5) == [4] and editor.messages() == [asks_about("2")]
  expect_refused(edit editor, 4, "-")
  expect_refused(edit editor, 3, "n")
}

test "a number that ends an aside or the claim is a parent, as is one before a lettered item" {
  text = each(
    "A [kit] with the [clamp] (of claim 2 or 4) and a [wrench].",
    "A [kit] with the [clamp] of claims 2 and 4.",
    "A [kit] comprising a) the [clamp] of claim 4 and b) a [wrench].",
  )
  var editor = with_claim_5(text)
  expect editor.messages() == []
  press_on(edit editor, 4, "-")
  expect editor.texts()[4] == text.replace("4", "3")
}

test "renumbering never turns a parent into a label" {
  rest = each(". It's red.", ") a [wrench].")
  var editor = with_claim_5("Of claim 1 to claim 3{rest}")
  press_on(edit editor, 2, "n")
  expect editor.texts()[5] == "Of claim 1, 2 or claim 4{rest}"

  var on_any = with_claim_5("Of any preceding claim{rest}")
  press_on(edit on_any, 2, "n")
  expect on_any.texts().size == 5 and on_any.shows("First reword claim 5")
}

test "a number after an extra word is asked about, and its claim stays where it is" {
  (cited, asked) = each([
    ("claim 2 or preferably 4", "4"),
    ("claim 2 above or 4", "4"),
    ("claims 2 to 3 inclusive or 4", "4"),
    ("claims 2 to 3 inclusive and 4", "4"),
    ("claim 2 or cl. 4", "4"),
    ("claim 2 or any one of 3 to 4", "3 or 4"),
  ])
  var editor = with_claim_5("The [clamp] of {cited}, wherein the [base] is steel.")
  expect editor.messages() == [asks_about(asked)]
  expect_refused(edit editor, 4, "-")
  expect_refused(edit editor, 4, "x")
}

test "each of several numbers in doubt is asked about, and holds up a change" {
  cited = each("claims 1; 2; 4", "claim 1 (or 2 or 4)", "claim 1 (or 2 to 4)")
  var editor = with_claim_5("The [clamp] of {cited}, wherein the [base] is steel.")
  expect editor.messages() == [asks_about("2 or 4")]
  expect_refused(edit editor, 4, "-")
  expect_refused(edit editor, 4, "x")
  expect_refused(edit editor, 3, "n")
  press_on(edit editor, 4, "n")
  expect editor.texts().size == 6
}

test "a plain quantity after a citation has no gap, and holds up no move" {
  rest = each([
    ", made of 4140 steel",
    ", weighing 2 kg",
    ", measuring 2 or 3 mm",
    ", having 2 or 3 pins",
    ", wherein n is 2 or 3",
    " and four pins",
    " and about 4 pins",
    " and exactly 2 [bolts]",
    " or any one of claims 2 to 4",
  ])
  var editor = with_claim_5("The [clamp] of claim 1{rest}.")
  expect editor.messages() == []
  number = each(1..5)
  press_on(edit editor, number, "+")
  expect editor.app.selected == number + 1
}

test "a number before 'adapted to' is a parent, but one before 'on' is in doubt" {
  adapted = with_claim_5("The [clamp] of claim 1, 2 adapted to the jaw adapted to it.")
  expect adapted.app.draft.parents(5) == [1, 2]
  expect adapted.messages() == ["5: 'the jaw adapted' isn't marked, so it wasn't checked."]

  on = with_claim_5("The [clamp] of claim 1, 2 on the jaw on it.")
  expect on.app.draft.parents(5) == [1]
  expect on.messages() == [asks_about("2"), "5: 'the jaw' isn't marked, so it wasn't checked."]
}

test "a number in doubt is named once, however often it's written" {
  editor = with_claim_5("The [clamp] of claim 4; 4; 4 or 2.")
  expect editor.app.draft.parents(5) == [4] and editor.messages() == [asks_about("4 or 2")]
}

test "a label after 'any preceding claim' is asked about" {
  editor = with_claim_5("The [clamp] of any preceding claim and 2) a [wrench].")
  expect editor.app.draft.parents(5) == [1, 2, 3, 4] and editor.messages() == [asks_about("2")]
}

test "the number of 'claim2' holds up a move, but one further on doesn't" {
  text = "A [kit] of claim2 or 4."
  var editor = with_claim_5(text)
  expect editor.app.draft.parents(5) == []
  expect editor.messages() == ["5: Name the parents by number, as in 'claim 1 or 2'."]
  expect_refused(edit editor, 3, "-")
  press_on(edit editor, 4, "-")
  expect editor.texts()[2..] == [clamps[3], clamps[2], text]
}

test "adding a claim doesn't change how many pins a kit has" {
  var editor = Driver.new(["A", "B", "A kit of the clamp of claim 1 and 2 pins"])
  editor.press("n")
  expect editor.texts().last() == "A kit of the clamp of claim 1 and 2 pins"
}

test "a citation is read and renumbered as it was meant, or else it's flagged and left alone" {
  set_time_limit(120s)
  (word, link) = (each("claim", "claims"), each(odd_links + [", ", " or ", " and ", " to "]))
  is_range = link.contains("to") or link is "--" | "~"
  meant: List<Int> = if is_range { [2, 3, 4, 5] } else { [2, 5] }
  for ending in odd_endings {
    text = "Of {word} 2{link}5{ending}"
    var editor = Driver.new(["A", "B", "C", "D", "E", text])
    is_flagged = not editor.app.review.gaps[5].is_empty()
    if not is_flagged {
      expect "{text}: {editor.app.draft.parents(6)}" == "{text}: {meant}"
    }

    editor.press("n")
    if editor.texts().size == 7 {
      expect editor.texts()[6] == "Of {word} 3{link}6{ending}"
    } else {
      expect is_flagged and editor.texts()[5] == text and editor.shows("claim 6")
    }
  }
}

test "a number in doubt holds up just the changes that could rewrite it" {
  texts: List<Text> = ["A", "B", "C", "Of claim 1 and 3 pins"]
  var editor = Driver.new(texts)
  editor.press("{down}{each("n", "d", "x", "+", "-")}")
  expect editor.texts() == texts and editor.shows("which numbers in claim 4 are parents.")
  editor.press("\t")
  expect editor.shows("Is 3 a parent?")
  editor.press("nE\r")
  expect editor.texts() == texts + ["E"]
}

test "a claim can be deleted though its own number is in doubt" {
  var editor = Driver.new(["A", "Of claim 1 and 3 pins"])
  editor.press("{down}x")
  expect editor.texts() == ["A"]
}

type Reorder = move | add | delete

// Checks a last claim of `citing` and then `rest`, which is all that follows its last parent. Its
// gap names just the `doubts`, and no change of order alters `rest` or what any number means.
fn expect_kept(citing: Str, rest: Str, parents: [Int], doubts: List<Int>) {
  text = "Last: {citing}{rest}"
  start = App.new(Draft.of(List.filled_by(wordings.claim_count, at => "No. {at + 1}") + [text]))
  own = start.draft.count()
  asked =
    start.review.gaps[own - 1].map(gap => gap.problem).filter(each => each is :doubtful_parents(_))
  expected: List<Problem> = if doubts.is_empty() { [] } else { [:doubtful_parents(doubts)] }
  expect (text, start.draft.parents(own), asked) == (text, copy parents, expected)

  for number in 1..own {
    for reorder in Reorder.all {
      var changed = copy start
      changed.select(number)
      match reorder {
        :move => changed.move_claim(is_down: true)
        :add => changed.add_claim()
        :delete => changed.delete_claim()
      }

      texts = changed.draft.texts
      at = texts.find_where(each => each.starts_with("Last:")) else panic("it isn't deleted")
      expect texts[at].ends_with(rest) and doubts.all(doubt => texts[doubt - 1] == "No. {doubt}")
      expect Set.of(changed.draft.parents(at + 1).map(parent => texts[parent - 1]))
        == Set.of(parents.map(parent => "No. {parent}"))
      if reorder is not :delete and (doubts.is_empty() or (doubts + parents).all(n => n < number)) {
        expect texts != start.draft.texts
      }
    }
  }
}

test "a later number is a parent unless it could be a label, and either way keeps its meaning" (
  opening: Opening,
  earlier: Wording,
  link: Link,
  number: Number,
  closer: Closer,
) {
  before = Wording { ..earlier, ending: :nothing }
  citing = "{opening.text} {before.text()}"
  is_label = if opening.is_open { closer.labels_when_open } else { closer.labels }
  if is_label and not link.text.contains("claim") {
    expect_kept(citing, "{link.text}{number}{closer.text}", before.parents(), [number])
  } else {
    whole = Wording { ..before, more: before.more + [(link, number)] }
    expect_kept("{citing}{link.text}{number}", closer.text, whole.parents(), [])
  }
}

type Later = words(Filler) | number(Number)

test "every number after 'or', 'and' or a doubt is asked about, and keeps its meaning" (
  first: Number,
  stray: Number?,
  later: List<Later>,
  stop: Stop,
) {
  var rest = " above", doubts = List<Int>(), is_joined = stray is not none
  if stray is some(number) {
    rest = "; {number} above"
    doubts.push(number)
  }

  for piece in later {
    match piece {
      :words(filler) => {
        rest.add(filler.text)
        is_joined = is_joined or filler.joins
      }
      :number(number) => {
        rest.add(" {number}")
        if is_joined { doubts.push_unique(number) }
      }
    }
  }

  expect_kept("a kit or a set of claim {first}", rest + stop.text, [first], doubts)
}
