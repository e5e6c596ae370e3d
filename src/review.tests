fn messages(texts: List<Text>) -> List<Text> {
  var lines = List<Text>()
  for at, found in Review.new(Draft.of(texts)).gaps {
    for gap in found { lines.push("{at + 1}: {gap.problem.message()}") }
  }

  lines
}

test "a sound draft has no gaps" {
  expect messages([
    "A [clamp] with a [fixed jaw].",
    "The [clamp] of claim 1, the [jaw] being flat.",
  ]) == []
}

test "a part that's called 'the' too soon is a gap" {
  expect messages(["A [clamp], the [screw] turning a [screw]."])
    == ["1: 'the screw' hasn't been introduced."]
}

test "a gap names the chain that it's on" {
  expect messages([
    "A [clamp] with a [fixed jaw].",
    "The [clamp] of claim 1, with a [spring] and a [movable jaw].",
    "The [clamp] of claim 1.",
    "The [clamp] of claim 2 or 3, the [spring] pressing the [jaw].",
  ])
    == [
      "4: 'the spring' hasn't been introduced along claims 1 → 3 → 4.",
      "4: 'the jaw' is ambiguous along claims 1 → 2 → 4: fixed jaw (claim 1) or movable jaw (claim 2).",
    ]
}

test "moving a claim above its parent flags the parent, and nothing else" {
  var draft = Draft.of(["A [clamp].", "The [clamp] of claim 1.", "The [clamp] of claim 2."])
  draft.move_down(1)
  expect messages(draft.texts) == ["1: Its parent, claim 2, comes after it."]
}

test "no claim at or below a broken chain is passed in silence" {
  unchecked = Problem.broken_chain.message()
  expect messages(["Of claim 1.", "Of claim 9.", "The [jaw] of claim 2."]) == [
    "1: It names itself as a parent.",
    "1: {unchecked}",
    "2: Its parent, claim 9, doesn't exist.",
    "2: {unchecked}",
    "3: {unchecked}",
  ]
}

test "wording that can't be checked is a gap" {
  expect messages([" ", "A steel [jaw] and a [pin, as in any preceding claim."]) == [
    "1: The claim is empty.",
    "2: [jaw] needs 'a' or 'the' right before its bracket.",
    "2: A part's name goes between a pair of brackets.",
    "2: Name the parents by number, as in 'claim 1 or 2'.",
  ]
}

test "any text can be reviewed, and its gaps are inside it" (texts: List<Text>) {
  draft = Draft.of(texts)
  for at, found in Review.new(draft).gaps {
    expect found.all(gap => gap.span.start <= gap.span.end <= draft.texts[at].size)
  }
}

// The model below lists every chain, straight from the spec's words.

table Noun | label: Str {
  jaw      | "jaw"
  fixed    | "fixed jaw"
  movable  | "movable jaw"
  pin      | "pin"
}

type Said { noun: Noun, is_new: Bool }

// Each claim may build on any of those before it, and the draft is shuffled afterward.
type Sketch { builds_on: [Bool; 5], said: List<Said> }

fn every_chain(sketches: [Sketch], at: Size) -> List<List<Said>> {
  var all = List<List<Said>>()
  for parent in 0..at {
    if not sketches[at].builds_on[parent] { continue }
    for chain in every_chain(sketches, parent) { all.push(chain + sketches[parent].said) }
  }

  if all.is_empty() { [[]] } else { all }
}

fn could_mean(reference: Noun, part: Noun) -> Bool {
  reference == part or (reference is :jaw and part is :fixed | :movable)
}

fn model_gaps(sketches: [Sketch], numbers: [Int], at: Size) -> List<Text> {
  var found = List<Text>()
  for parent in 0..at {
    if sketches[at].builds_on[parent] and numbers[parent] > numbers[at] {
      found.push("forward {numbers[parent]}")
    }
  }

  found.sort()
  for position, said in sketches[at].said {
    if said.is_new { continue }
    counts = every_chain(sketches, at).map(chain => {
      (chain + sketches[at].said[..position]).count(e => e.is_new and could_mean(said.noun, e.noun))
    })

    if counts.any(count => count == 0) { found.push("missing {said.noun.label}") }
    if counts.any(count => count > 1) { found.push("ambiguous {said.noun.label}") }
  }

  found
}

test "the gaps are those of a model that lists every chain" (
  sketches: [Sketch; 6],
  ranks: [u8; 6],
) {
  order = List.filled_by(6, at => at).sorted_by(at => ranks[at])
  numbers = List.filled_by(6, at => (order.find(at) else panic("it's a shuffle")) + 1)
  texts = order.map(at => {
    cited = List.filled_by(at, parent => parent).filter(parent => sketches[at].builds_on[parent])
    opening = if cited.is_empty() { "" } else { " of claim " }
    said = sketches[at].said.map(e => ", {if e.is_new { "a" } else { "the" }} [{e.noun.label}]")
    "Device{opening}{cited.map(parent => "{numbers[parent]}").join(" or ")}{said.join("")}."
  })

  review = Review.new(Draft.of(texts))
  for at in 0..6 {
    found = review.gaps[numbers[at] - 1].map(gap => match gap.problem {
      :forward_parent(parent) => "forward {parent}"
      :missing(label, _) => "missing {label}"
      :ambiguous(label, _, candidates) if candidates.size >= 2 => "ambiguous {label}"
      else => gap.problem.message()
    })

    expect found == model_gaps(sketches, numbers, at)
  }
}
