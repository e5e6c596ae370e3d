import ./listing { messages }
import ./model { Model, Plan }
import ./samples {
  clamp, clamp_and_spring, clamp_and_vise, clamps, combines, half_marked, kit, method, on_any,
}
import ./wordings { Bridge, Cite, Ending, Piece, Preceding }

test "a sound draft has no gaps" {
  expect messages([
    "A [clamp] with a [fixed jaw].",
    "The [clamp] of claim 1, the [jaw] being flat.",
  ]) == []
}

test "a part that's called 'the' too soon is a gap" {
  expect messages(["A [clamp], the [screw] turning a [screw]."])
    == ["1: 'the screw' hasn't been introduced."]
}

test "a gap names the chain that it's on" {
  expect messages([
    "A [clamp] with a [fixed jaw].",
    "The [clamp] of claim 1, with a [spring] and a [movable jaw].",
    "The [clamp] of claim 1.",
    "The [clamp] of claim 2 or 3, the [spring] pressing the [jaw].",
  ])
    == [
      "4: 'the spring' hasn't been introduced along claims 1 → 3 → 4.",
      "4: 'the jaw' is ambiguous along claims 1 → 2 → 4: fixed jaw (claim 1) or movable jaw (claim 2).",
    ]
}

test "moving a claim above its parent flags the parent, and nothing else" {
  var draft = Draft.of(["A [clamp].", "The [clamp] of claim 1.", "The [clamp] of claim 2."])
  draft.move_down(1)
  expect messages(draft.texts) == ["1: Its parent, claim 2, comes after it."]
}

test "no claim at or below a broken chain is passed in silence" {
  unchecked = Problem.broken_chain.message()
  expect messages(["Of claim 1.", "Of claim 9.", "The [jaw] of claim 2."]) == [
    "1: It names itself as a parent.",
    "1: {unchecked}",
    "2: Its parent, claim 9, doesn't exist.",
    "2: {unchecked}",
    "3: {unchecked}",
  ]
}

test "wording that can't be checked is a gap" {
  expect messages([" ", "A steel [jaw] and a [pin, as in any earlier claim."]) == [
    "1: The claim is empty.",
    "2: Is [jaw] new? Put 'a' or 'the' right before its bracket, or write [+jaw] if it is.",
    "2: A part's name goes between a pair of brackets.",
    "2: Name the parents by number, as in 'claim 1 or 2'.",
  ]
}

test "any text can be reviewed, and its gaps are inside it" (texts: List<Text>) {
  draft = Draft.of(texts)
  for at, found in Review.new(draft).gaps {
    expect found.all(gap => gap.span.start <= gap.span.end <= draft.texts[at].size)
  }
}

test "an ambiguous reference lists only the parts on the chain that it names" {
  expect messages([
    "A [clamp] with a [fixed jaw].",
    "The [clamp] of claim 1, with a [movable jaw] and a [soft jaw].",
    "The [clamp] of claim 1, with a [spare jaw].",
    "The [clamp] of claim 2 or 3, the [jaw] facing a [second jaw].",
  ])
    == [
      "4: 'the jaw' is ambiguous along claims 1 → 2 → 4: fixed jaw (claim 1) or movable jaw (claim 2) or soft jaw (claim 2).",
    ]
}

fn model_gaps(model: Model, number: Int) -> List<Text> {
  own = model.claims[number - 1]
  var found = own.parents.filter(parent => parent > number).map(parent => "forward {parent}")
  for position, said in own.said {
    if said.is_new { continue }
    counts = model.counts(number, position, said.noun)
    end = own.text_before(position + 1).size
    if counts.any(count => count == 0) { found.push("missing {said.noun.label} at {end}") }
    if counts.any(count => count > 1) { found.push("ambiguous {said.noun.label} at {end}") }
  }

  found
}

test "the gaps are those of a model that lists every chain" (plan: Plan) {
  model = Model.of(plan)
  for at, found in Review.new(Draft.of(model.texts())).gaps {
    described = found.map(gap => match gap.problem {
      :forward_parent(parent) => "forward {parent}"
      :missing(label, _) => "missing {label} at {gap.span.end}"
      :ambiguous(label, _, candidates) if candidates.size >= 2 =>
        "ambiguous {label} at {gap.span.end}"
      else => gap.problem.message()
    })

    expect described == model_gaps(model, at + 1)
  }
}

test "each gap names a real chain, and exactly the fitting parts along it" (plan: Plan) {
  model = Model.of(plan)
  for at, found in Review.new(Draft.of(model.texts())).gaps {
    own = model.claims[at]
    for gap in found {
      (chain, listed) = match gap.problem {
        :missing(_, chain) => (chain, List<Part>())
        :ambiguous(_, chain, candidates) => (chain, candidates)
        else => continue
      }

      position = own.text()[..gap.span.start].count("[")
      expect model.chains(at + 1).has(chain)
      expect listed == model.parts(chain, position, own.said[position].noun)
    }
  }
}

test "wherever the caret is, all that's on any chain is inherited, and nothing else" (plan: Plan) {
  model = Model.of(plan)
  review = Review.new(Draft.of(model.texts()))
  for at, own in model.claims {
    ancestors = model.ancestors(at + 1)
    for position in 0..=own.said.size {
      // A part counts from its closing bracket, until just inside the next one's.
      first = own.text_before(position).size
      last = if position < own.said.size {
        own.text_before(position + 1).size - 1
      } else {
        first + 1
      }

      for caret in [first, last] {
        found = review.inherited(at + 1, caret) else panic("the chains are whole")
        expect found.lineage.sorted() == ancestors
        expect found.parts == model.parts(found.lineage + [at + 1], position)
      }
    }
  }
}

test "a message shows the whole of a long chain, and every part that fits" {
  chain = List.filled_by(30, i => i + 1)
  texts = chain.map(n => "A [no{n} jaw]{if n == 1 { "" } else { " of claim {n - 1}" }}")
  along = "along claims {(chain + [31]).map(n => "{n}").join(" → ")}"
  expect messages(texts + ["The [pin] and the [jaw] of claim 30"]) == [
    "31: 'the pin' hasn't been introduced {along}.",
    "31: 'the jaw' is ambiguous {along}: {chain.map(n => "no{n} jaw (claim {n})").join(" or ")}.",
  ]
}

test "singular and plural are different names" {
  expect messages(["A [jaw] and two [pins], the [jaws] holding the [pin]."])
    == ["1: 'the jaws' hasn't been introduced.", "1: 'the pin' hasn't been introduced."]
}

test "each citation of a claim is checked, wherever it stands" {
  expect messages([
    "As in any claim, or claim 2 or 3.",
    "A [jaw].",
    "Of claim 2 or the last claim.",
  ])
    == [
      "1: Name the parents by number, as in 'claim 1 or 2'.",
      "1: Its parent, claim 2, comes after it.",
      "1: Its parent, claim 3, comes after it.",
      "3: 'the last' isn't marked, so it wasn't checked.",
      "3: Name the parents by number, as in 'claim 1 or 2'.",
    ]
}

test "a soft hyphen in a pasted name doesn't hide an ambiguity" {
  expect messages(["A [side bearing] and an [end bear\u{ad}ing], the [bearing] being sealed."]).size
    == 1
}

test "a part that's called 'the' doesn't pass because its size ends in a number" {
  lead = each("the M6 x 20", "the No. 2", "the very same two", "these two", "the hard grade A")
  found = messages(["A [clamp] held by {lead} [screw], the [screw] being steel."])

  // A period and an article each stop the phrase short of the mark.
  unmarked: List<Text> = match lead {
    "the No. 2" => ["1: 'the No' isn't marked, so it wasn't checked."]
    "the hard grade A" => ["1: 'the hard grade' isn't marked, so it wasn't checked."]
    else => []
  }

  expect found.size == unmarked.size + 2 and found[..unmarked.size] == unmarked
}

test "a reference doesn't pass because one of its claim's parents was overlooked" {
  cited = each("claim 2, 3 mounted on", "claims 2; 3, with", "claim 2 (or 3), with")
  expect messages([
    "A [clamp].",
    "Of claim 1, with a [rail].",
    "Of claim 1.",
    "Of {cited} the [rail].",
  ]) != []
}

test "a hyphen doesn't hide an ambiguity" {
  bolts = "A [base] with a [T-bolt] and a [carriage bolt]"
  expect messages(["{bolts}, the [bolt] being steel."])
    == ["1: 'the bolt' is ambiguous: T-bolt (claim 1) or carriage bolt (claim 1)."]
  expect messages(["{bolts}, the [T-bolt] being steel."]) == []
}

test "an em dash makes a range of claims, but only an en dash makes a range of pins" {
  ranged = clamps + ["The [clamp] of claims 2—4."]
  expect Draft.of(ranged).parents(5) == [2, 3, 4] and messages(ranged) == []

  pins = "The [clamp] of claim 1, with 2–4 [pins], the 2–4 [pins] being red."
  expect messages(clamps + [pins]) == []
  expect messages(clamps + [pins.replace("–", "—")]) == [
    "5: 'the 2' isn't marked, so it wasn't checked.",
    "5: Is [pins] new? Put 'a' or 'the' right before its bracket, or write [+pins] if it is.",
  ]
}

test "one word can refer to a hyphenated name that ends with it" {
  expect messages(["A [large C-clamp], the [clamp] being steel."]) == []
  expect messages([
    "A [non-return valve], the [return valve] being brass.",
    "A [setscrew], the [screw] being brass.",
    "A [bolt], the [T-bolt] being steel.",
  ])
    == [
      "1: 'the return valve' hasn't been introduced.",
      "2: 'the screw' hasn't been introduced.",
      "3: 'the T-bolt' hasn't been introduced.",
    ]
}

// Returns the message and the text of each gap, in a draft with these claims after its first three.
fn gaps_after_clamp_and_vise(texts: List<Text>) -> List<(Text, Text)> {
  draft = Draft.of(clamp_and_vise + texts)
  var found = List<(Text, Text)>()
  for at, own in Review.new(draft).gaps {
    for gap in own {
      found.push((gap.problem.message(), gap.span.of(draft.texts[at])))
    }
  }

  found
}

test "a claim that combines or limits its parents has a gap, which its dependents don't inherit" {
  expect gaps_after_clamp_and_vise([kit, "The [kit] of claim 4."]) == [(combines, "claim 3")]
  expect gaps_after_clamp_and_vise(["A tool of claims 1 to 3 except claim 2."])
    == [(combines, "claim 2")]
  expect gaps_after_clamp_and_vise(["A tool of claim 2 when dependent on claim 1."])
    == [(combines, "claim 1")]
}

test "alternatives, and a parent that's cited twice, aren't a combination" {
  text = each(
    "A tool as in claim 1, or as in claim 3.",
    "A tool of claim 1, claim 2 or claim 3.",
    "A tool of claim 1 and claim 3.",
    "A tool of claim 1 or any of claims 2 to 3.",
    "A [method] of opening the [clamp] of claim 1 and closing the [clamp] of claim 1.",
  )
  expect gaps_after_clamp_and_vise([text]) == []
}

test "the parents that a claim combines are still checked as alternatives" {
  expect messages(clamp_and_vise + ["A [kit] with the [clamp] of claim 1 and a vise of claim 3."])
    == ["4: 'the clamp' hasn't been introduced along claims 3 → 4.", "4: {combines}"]
}

fn expect_first_combination_flagged(first: Cite, more: [(Bridge, Cite)]) {
  var text = "A tool of {first.text}", previous = first, expected = List<Span>()
  for (bridge, cite) in more {
    text.add("{bridge.text}{cite.text}")
    if expected.is_empty() and not bridge.offers_choice and cite.meaning != previous.meaning {
      expected.push(Span { start: text.size - cite.text.size, end: text.size })
    }

    previous = cite
  }

  found = Review.new(Draft.of(clamp_and_vise + [text])).gaps[3]
  flagged = found.filter(gap => gap.problem.message() == combines).map(gap => gap.span)
  expect (text, flagged) == (text, expected)
}

test "two citations are flagged unless they agree or offer a choice" {
  (first, second) = (each(Cite.all), each(Cite.all))
  for bridge in Bridge.all { expect_first_combination_flagged(first, [(bridge, second)]) }
}

test "however many citations a claim has, just the first that combines is flagged" (
  first: Cite,
  more: List<(Bridge, Cite)>,
) {
  expect_first_combination_flagged(first, more)
}

test "words that are set aside neither introduce nor refer, and are counted" {
  expect messages([method]) == ["1: 'the hole' hasn't been introduced."]
  expect Review.new(Draft.of([method])).summary() == "1 claim, 1 gap, 2 set aside"
  expect Review.new(Draft.of(["A [-way]", "B", "Said [-way]"])).summary()
    == "3 claims, no gaps, 2 set aside"
}

test "a minus alone is a bracket with no name" {
  expect messages(["A [jaw] on the [-]."]) == ["1: A part's name goes between a pair of brackets."]
  expect Review.new(Draft.of(["The [-]"])).summary() == "1 claim, 1 gap"
}

test "a part that's called 'the' and isn't marked is a gap, which dependents don't inherit" {
  expect messages([half_marked, "The [clamp] of claim 1."]) == [
    "1: 'the swivel pad' isn't marked, so it wasn't checked.",
    "1: 'said two pins' isn't marked, so it wasn't checked.",
  ]
}

fn messages_after_clamp(text: Str) -> List<Text> {
  messages(["A [clamp] with a [jaw] and two [pins].", text])
}

test "a 'the' that leads to a mark or to a citation gets no gap of its own" {
  expect messages_after_clamp(
    "The [clamp] of the claim 1, wherein the two [pins] face each other in a row."
  ) == []
  expect messages_after_clamp("The [clamp] of claim 1, wherein the upper [jaw] is steel.")
    == ["2: Is [jaw] new? Put 'a' or 'the' right before its bracket, or write [+jaw] if it is."]
}

test "an unmarked phrase is quoted as it was written, with single spaces" {
  expect messages_after_clamp("The clamp of claim 1, wherein the jaw grips a [bar].") == [
    "2: 'The clamp' isn't marked, so it wasn't checked.",
    "2: 'the jaw grips' isn't marked, so it wasn't checked.",
  ]
  expect messages_after_clamp("The [clamp] of claim 1, wherein the (upper) jaw is steel.")
    == ["2: 'the' isn't marked, so it wasn't checked."]
  expect messages(["SAID  two\n\u{a0}T-bolts."])
    == ["1: 'SAID two T-bolts' isn't marked, so it wasn't checked."]
}

test "an unmarked phrase is a gap even where a chain loops" {
  expect messages(["The clamp of claim 1."]) == [
    "1: 'The clamp' isn't marked, so it wasn't checked.",
    "1: It names itself as a parent.",
    "1: {Problem.broken_chain.message()}",
  ]
}

// Whether a 'the' before these pieces can lead to a mark that's checked or listed, or to a
// citation.
fn can_lead_somewhere(rest: [Piece]) -> Bool {
  if rest is [:citation, ..] | [:preceding, :citation, ..] { return true }
  next = rest.first_where(piece => {
    piece is not :one | :two | :digit | :fraction | :bound | :group | :or_ | :to | :comma | :dash
  })

  next is some(:marked | :plus | :aside | :open)
}

test "whatever the wording, a 'the' that leads nowhere has a gap, or comes before an unclear mark" (
  pieces: List<Piece>,
) {
  text = wordings.joined(pieces)
  found = Review.new(Draft.of([text])).gaps[0]
  marks = tokens.split(text).filter(token => token.kind is :mark).map(token => token.span)
  for at, piece in pieces {
    if piece is not :the | :said or can_lead_somewhere(pieces[at + 1..]) { continue }
    start = wordings.joined(pieces[..at]).size + 1
    next_mark = marks.first_where(span => start < span.end)
    expect (next_mark is some(span) and span.start < start)
      or found.any(gap => gap.span.start == start and gap.problem is :unmarked(_))
      or found.any(gap => next_mark == gap.span and gap.problem is :unclear(_))
  }
}

test "'any preceding claim' is checked along each chain" {
  text = "The [clamp] of {each(Preceding.all).text}, wherein the [spring] is steel."
  expect messages(clamp_and_spring + [text])
    == ["3: 'the spring' hasn't been introduced along claims 1 → 3."]
  expect messages([clamp_and_spring[0], "The [clamp] of claim 1, with a [swivel base].", on_any])
    == [
      "3: 'the base' is ambiguous along claims 1 → 2 → 3: base (claim 1) or swivel base (claim 2).",
    ]
}

test "no claim precedes claim 1" {
  expect messages(["A [clamp] of {each(Preceding.all).text}."])
    == ["1: There's no claim before this one."]
}

test "numbers after 'the preceding claims' are the only parents" {
  texts = clamp_and_spring + [
    "The [clamp] of claim 2.",
    "The [clamp] of any of the preceding claims 2 to 3, wherein the [spring] is steel.",
  ]
  expect messages(texts) == [] and Review.new(Draft.of(texts)).outlines[3].parents == [2, 3]
}

test "other wordings with no number name no parent, and are a gap" {
  wording = each([
    "the preceding claim",
    "any preceding method claim",
    "all of the preceding claims",
    "none of the preceding claims",
    "any preceding claims",
    "any of the preceding claim",
    "any, preceding claim",
    "a [-any] preceding claim",
  ])
  texts = clamp_and_spring + ["A [kit] of {wording}."]
  expect messages(texts) == ["3: Name the parents by number, as in 'claim 1 or 2'."]
  expect Review.new(Draft.of(texts)).outlines[2].parents == []
}

test "'any preceding claim' combines with another citation as one with numbers does" {
  expect messages(clamp_and_spring + ["The [clamp] of any preceding claim except claim 2."])
    == ["3: {combines}"]

  (wording, cite) = (each(Preceding.all).text, each(Cite.all))
  for bridge in Bridge.all {
    for (first, second) in [(wording, cite.text), (cite.text, wording)] {
      text = "A tool of {first}{bridge.text}{second}"
      flagged = gaps_after_clamp_and_vise([text]).filter(((message, _)) => message == combines)
      is_fine = bridge.offers_choice or cite.meaning == "123"
      expect (text, flagged.map(((_, words)) => words[..]).join(""))
        == (text, Text(if is_fine { "" } else { second }))
    }
  }
}

test "'any preceding claim' has the gaps of a range, whatever follows it" {
  (wording, ending) = (each(Preceding.all).text, each(Ending.all).text)
  earlier = clamp + clamp_and_vise + [method]
  opening = "The [clamp] with the [jaw] of"
  expect messages(earlier + ["{opening} {wording}{ending}"])
    == messages(earlier + ["{opening} any of claims 1 to 8{ending}"])
}

test "'any preceding claim' is checked along every chain that the model lists" (
  plan: Plan,
  wordings_used: [Preceding?; 8],
) {
  // Each claim stays where it was planned, so no chain loops.
  var model = Model.of(Plan { ..plan, ranks: [0; 8] }), texts = model.texts()
  for at in 1..8 {
    wording = wordings_used[at] else continue
    edit own = model.claims[at]
    own.parents = List.filled_by(at, earlier => earlier + 1)
    texts[at] = own.text().replace("claim {own.parents.map(n => "{n}").join(" or ")}", wording.text)
  }

  found = Review.new(Draft.of(texts))
  expect found.outlines.map(each => each.parents) == model.claims.map(each => each.parents)
  expect messages(texts) == messages(model.texts())
  for at, own in found.gaps { expect own.size == model_gaps(model, at + 1).size }
}
