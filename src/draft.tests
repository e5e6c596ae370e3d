import ./wordings { Preceding, Wording }

test "moving a claim keeps each claim's parents" {
  var draft = Draft.of(["A", "B of claim 1", "C of claim 2, with 2 pins", "D of claim 1 or 3"])
  draft.move_down(2)
  expect draft.texts == ["A", "C of claim 3, with 2 pins", "B of claim 1", "D of claim 1 or 2"]
}

test "a range stays a range until its claims are split up" {
  var draft = Draft.of(["A", "B", "C", "D", "E of any of claims 1-3, wherein"])
  draft.move_down(1)
  expect draft.text(5) == "E of any of claims 1-3, wherein"
  draft.insert(1)
  expect draft.text(6) == "E of any of claims 2-4, wherein"
  draft.move_down(4)
  expect draft.text(6) == "E of any of claims 2, 3 or 5, wherein"
}

test "a new claim doesn't become the parent of a claim that cited a missing one" {
  var draft = Draft.of(["A of claim 3", "B of claims 2 to 9223372036854775807"])
  draft.insert(3)
  expect draft.texts == ["A of claim 4", "B of claims 2 to 9223372036854775807", ""]
}

test "two missing claims are still two after an insertion" {
  var draft = Draft.of(["A of claim 2 or 3"])
  draft.insert(1)
  expect draft.texts == ["", "A of claim 3 or 4"]
}

test "the largest numbers can be renumbered" {
  var draft = Draft.of(["A of claim 9223372036854775806 or 9223372036854775807"])
  draft.insert(1)
  expect draft.parents(2) == [Int.max_value()]
}

test "a claim is removed only if no other builds on it" {
  var draft = Draft.of(["A", "B of claim 2", "C of claim 1", "D of claim 1 or 3"])
  expect draft.remove(1) fails :has_dependents([3, 4])
  draft.remove(2)
  expect draft.texts == ["A", "C of claim 1", "D of claim 1 or 2"]
  var single = Draft.new()
  expect single.remove(1) fails :only_claim
}

type Small = Int where 0 <= it <= 8

table RoughLink | text: Str {
  comma         | ", "
  or_           | " or "
  comma_or      | ", or "
  to            | " to "
  dash          | "-"
  another       | " or claim "
  plural        | " and claims "
  count         | ", 2 pins "
}

// Unlike a Wording, it can cite a claim that doesn't exist and have a count among its numbers, so
// its parents aren't known until it's read.
type RoughCitation { first: Small, more: List<(RoughLink, Small)>, ends_with_word: Bool }

type Step = insert(u8) | move_down(u8) | remove(u8)

// Each claim starts with a tag of its own, so that it can be recognized whatever its number is.
fn tag(draft: Draft, number: Int) -> Text {
  if 1 <= number <= draft.count() { draft.text(number).cut(':').0 } else { "nothing" }
}

fn family(draft: Draft) -> Map<Text, List<Text>> {
  Map.of_pairs(List.filled_by(draft.count(), i => {
    (tag(draft, i + 1), draft.parents(i + 1).map(parent => tag(draft, parent)).sorted())
  }))
}

test "whatever is moved, added or removed, each claim keeps its parents and its other words" (
  citing: [RoughCitation; 6],
  steps: List<Step>,
) {
  var draft = Draft.of(List.filled_by(6, i => {
    RoughCitation { first, more, ends_with_word } = citing[i]
    cited = more.map(((link, number)) => "{link.text}{number}").join("")
    "old{i}: 3 jaws of claim {first}{cited}{if ends_with_word { " with" } else { "," }} just 4 pins"
  }))

  var expected = family(draft)
  for at, step in steps {
    match step {
      :insert(choice) => {
        number = choice % (draft.count() + 1) + 1
        draft.insert(number)
        draft.set_text(number, "new{at}: 3 jaws and just 4 pins")
        expected["new{at}"] = []
      }
      :move_down(choice) => if draft.count() > 1 {
        draft.move_down(choice % (draft.count() - 1) + 1)
      }
      :remove(choice) => {
        number = choice % draft.count() + 1
        removed = tag(draft, number)
        draft.remove(number) catch _ { continue }
        _ = expected.swap_remove(removed)
      }
    }

    expect family(draft) == expected
    expect draft.texts.all(text => text.contains(": 3 jaws ") and text.ends_with(" just 4 pins"))
  }
}

// The test above reads the parents as the code does. This one knows them from how each claim was
// built, and compares every byte outside its citations.

const rich_words = " 3 Pins, the  [pins] and\n2.5 é jaws or 4 to 6 springs, "

// A claim as it was first written. `words` go before, between and after its citations.
type Written { citations: [Wording; 2], words: [Text; 3] }

// The sign § sets the citations apart, and can't be taken for a part of one.
fn Written.text(self) -> Text {
  plain = @words.map(words => {
    cleaned = words.replace("§", "").replace("[", "")
    rich_words + if cleaned.lower_ascii().contains("claim") { "" } else { cleaned }
  })

  [plain[0], @citations[0].text(), plain[1], @citations[1].text(), plain[2]].join("§")
}

fn without_digits(text: Str) -> List<u8> { text.bytes.filter(byte => not byte.is_digit()) }

// `order` has each claim's first number, or 0 for a new one.
fn expect_only_renumbered(written: Written, text: Str, order: [Int]) {
  (before, after) = (written.text(), text.split_text("§").list())
  expect after.size == 5
  for at, piece in before.split_text("§").list() {
    if at % 2 == 0 {
      expect after[at] == piece
      continue
    }

    wording = written.citations[at / 2]
    moved = wording.parents().map(parent => (order.find(parent) else panic("it's cited")) + 1)
    expect parents_in(after[at], 1, order.size) == moved.sorted()
    expect after[at].starts_with("of claim") and after[at].ends_with(wording.ending.text)
    if not wording.more.any(((link, _)) => link.is_range) {
      expect without_digits(after[at]) == without_digits(piece)
    }
  }
}

type Steps = List<Step> where it.size <= 8

test "renumbering changes the cited numbers, and not a byte of the other words" (
  claims: [Written; 3],
  steps: Steps,
) {
  spare = List.filled_by(wordings.claim_count - claims.size, i => "Spare {i + claims.size + 1}")
  var draft = Draft.of(claims.map(each => each.text()) + spare)
  var order = List.filled_by(wordings.claim_count, i => i + 1)
  for step in steps {
    match step {
      :insert(choice) => {
        at = choice % (order.size + 1)
        draft.insert(at + 1)
        order.insert(at, 0)
      }
      :move_down(choice) => {
        at = choice % (order.size - 1)
        draft.move_down(at + 1)
        order.swap(at, at + 1)
      }
      :remove(choice) => {
        at = choice % order.size
        if 1 <= order[at] <= claims.size { continue }
        if claims.any(each => each.citations.any(cited => cited.parents().has(order[at]))) {
          expect draft.remove(at + 1) fails :has_dependents(_)
        } else {
          draft.remove(at + 1)
          _ = order.remove(at)
        }
      }
    }

    expect draft.count() == order.size
    for at, first in order {
      if 1 <= first <= claims.size {
        expect_only_renumbered(claims[first - 1], draft.texts[at], order)
      } else {
        expect draft.texts[at] == if first == 0 { "" } else { "Spare {first}" }
      }
    }
  }
}

test "a citation whose claims stay the same is left as it was written" {
  var draft = Draft.of(["A", "B", "C", "D of Claims 02  AND 1", "E of claims 3-1"])
  draft.move_down(1)
  expect draft.texts == ["B", "A", "C", "D of Claims 02  AND 1", "E of claims 3-1"]
}

test "a range that repeats 'claim' is renumbered as one citation" {
  var draft = Draft.of(["A", "B", "C", "D", "E of claim 1 to claim 3, 2 pins being"])
  draft.insert(1)
  expect draft.text(6) == "E of claim 2 to claim 4, 2 pins being"
  draft.move_down(4)
  expect draft.text(6) == "E of claim 2, 3 or 5, 2 pins being"
}

table Scrap | text: Str {
  singular  | " claim 1"
  plural    | " claims 2"
  comma     | ", 3"
  or_       | " or 4"
  and_      | " and 2"
  to        | " to 4"
  to_claim  | " to claim 3"
  past_end  | "-6"
  word      | " pins"
  mark      | " [pins]"
  or_more   | " or more"
}

// The check on each change panics if the new wording reads differently, so the key would be
// refused.
test "no jumble of numbers and counts stops a move or an addition" (scraps: List<Scrap>) {
  texts: List<Text> = ["A", "B", "C", "D", scraps.map(scrap => scrap.text).join("")]
  for number in 1..=4 {
    var moved = Draft.of(texts), added = Draft.of(texts)
    moved.move_down(number)
    added.insert(number)
    expect added.text(6).count("pins") == texts[4].count("pins")
  }
}

test "adding a claim doesn't change a measurement" {
  text = each(
    "The [clamp] of claim 1, 1/2 inch thick",
    "The [clamp] of claim 1, 2\" long",
    "Tightening the [clamp] of claim 1 to 2 Nm",
    "Fixing the [clamp] of claim 1 to 2 [rails]",
  )
  var draft = Draft.of(["A", "B", text])
  draft.insert(2)
  expect draft.text(4) == text
}

test "'any preceding claim' stays for as long as the same claims come before it" {
  text = "D of {each(Preceding.all).text}."
  var draft = Draft.of(["A", "B", "C", text, "E"])
  draft.move_down(1)
  draft.insert(5)
  draft.move_down(5)
  draft.remove(5)
  expect draft.texts == ["B", "A", "C", text, ""]
  expect draft.remove(2) fails :has_dependents([4])
}

test "'any preceding claim' is given numbers when other claims would come before it" {
  texts: List<Text> = ["A", "B", "C", "D of any preceding claim, with", "E"]
  var added = Draft.of(texts), raised = Draft.of(texts), lowered = Draft.of(texts)
  added.insert(3)
  expect added.text(5) == "D of any of claims 1, 2 or 4, with"
  raised.move_down(3)
  expect raised.text(3) == "D of any of claims 1, 2 or 4, with"
  lowered.move_down(4)
  expect lowered.text(5) == "D of any of claims 1 to 3, with"
}

test "'any preceding claim' keeps its opening words, unless it has just one parent" {
  (wording, spelled) = each([
    ("ANY\nPreceding claim", "ANY\nof claims 1 or 2"),
    ("any of the preceding claims", "any of claims 1 or 2"),
    ("at least one of the preceding claims", "at least one of claims 1 or 2"),
    ("Any one of the preceding claims", "Any one of claims 1 or 2"),
  ])
  var draft = Draft.of(["A", "B of {each(Preceding.all).text}.", "C of {wording}."])
  draft.insert(3)
  expect draft.text(4) == "C of {spelled}."
  draft.move_down(1)
  expect draft.text(1) == "B of claim 2."
}
