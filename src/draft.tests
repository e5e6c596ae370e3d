test "moving a claim keeps each claim's parents" {
  var draft = Draft.of(["A", "B of claim 1", "C of claim 2, with 2 pins", "D of claim 1 or 3"])
  draft.move_down(2)
  expect draft.texts == ["A", "C of claim 3, with 2 pins", "B of claim 1", "D of claim 1 or 2"]
}

test "a range stays a range until its claims are split up" {
  var draft = Draft.of(["A", "B", "C", "D", "E of any of claims 1-3, wherein"])
  draft.move_down(1)
  expect draft.text(5) == "E of any of claims 1-3, wherein"
  draft.insert(1)
  expect draft.text(6) == "E of any of claims 2-4, wherein"
  draft.move_down(4)
  expect draft.text(6) == "E of any of claims 2, 3 or 5, wherein"
}

test "a new claim doesn't become the parent of a claim that cited a missing one" {
  var draft = Draft.of(["A of claim 3", "B of claims 2 to 9223372036854775807"])
  draft.insert(3)
  expect draft.texts == ["A of claim 4", "B of claims 2 to 9223372036854775807", ""]
}

test "two missing claims are still two after an insertion" {
  var draft = Draft.of(["A of claim 2 or 3"])
  draft.insert(1)
  expect draft.texts == ["", "A of claim 3 or 4"]
}

test "the largest numbers can be renumbered" {
  var draft = Draft.of(["A of claim 9223372036854775806 or 9223372036854775807"])
  draft.insert(1)
  expect draft.parents(2) == [Int.max_value()]
}

test "a claim is removed only if no other builds on it" {
  var draft = Draft.of(["A", "B of claim 2", "C of claim 1", "D of claim 1 or 3"])
  expect draft.remove(1) fails :has_dependents([3, 4])
  draft.remove(2)
  expect draft.texts == ["A", "C of claim 1", "D of claim 1 or 2"]
  var single = Draft.new()
  expect single.remove(1) fails :only_claim
}

type Small = Int where 0 <= it <= 8

table Link | text: Str {
  comma    | ", "
  or_      | " or "
  comma_or | ", or "
  to       | " to "
  dash     | "-"
  another  | " or claim "
  plural   | " and claims "
  count    | ", 2 pins "
}

type Wording { first: Small, more: List<(Link, Small)>, ends_with_word: Bool }
type Step = insert(u8) | move_down(u8) | remove(u8)

// Each claim starts with a tag of its own, so that it can be recognized whatever its number is.
fn tag(draft: Draft, number: Int) -> Text {
  if 1 <= number <= draft.count() { draft.text(number).cut(':').0 } else { "nothing" }
}

fn family(draft: Draft) -> Map<Text, List<Text>> {
  Map.of_pairs(List.filled_by(draft.count(), i => {
    (tag(draft, i + 1), draft.parents(i + 1).map(parent => tag(draft, parent)).sorted())
  }))
}

test "whatever is moved, added or removed, each claim keeps its parents and its other words" (
  wordings: [Wording; 6],
  steps: List<Step>,
) {
  var draft = Draft.of(List.filled_by(6, i => {
    Wording { first, more, ends_with_word } = wordings[i]
    cited = more.map(((link, number)) => "{link.text}{number}").join("")
    "old{i}: 3 jaws of claim {first}{cited}{if ends_with_word { " with" } else { "," }} just 4 pins"
  }))

  var expected = family(draft)
  for at, step in steps {
    match step {
      :insert(choice) => {
        number = choice % (draft.count() + 1) + 1
        draft.insert(number)
        draft.set_text(number, "new{at}: 3 jaws and just 4 pins")
        expected["new{at}"] = []
      }
      :move_down(choice) => if draft.count() > 1 {
        draft.move_down(choice % (draft.count() - 1) + 1)
      }
      :remove(choice) => {
        number = choice % draft.count() + 1
        removed = tag(draft, number)
        draft.remove(number) catch _ { continue }
        _ = expected.swap_remove(removed)
      }
    }

    expect family(draft) == expected
    expect draft.texts.all(text => text.contains(": 3 jaws ") and text.ends_with(" just 4 pins"))
  }
}
