// Checks a whole draft, and lists each claim's gaps.
import unicode
import ./chains { Outline, Place, Verdict }
import ./citations { Citation }
import ./draft { Draft }
import ./gaps { Gap, Part, Problem }
import ./parts { Mention }
import ./phrases
import ./rules
import ./tokens { Span }

// Each list has an item for each claim, in order. A claim's gaps are in the order of its text.
pub type Review {
  pub readonly outlines: List<Outline>,
  pub readonly citations: List<List<Citation>>,
  pub readonly gaps: List<List<Gap>>,
}
  // No gap is overlooked, and each that's listed is real.
  claim @gaps.size == @outlines.size
  claim every at in 0..@gaps.size { rules.are_right(@outlines, at + 1, @gaps[at]) }

pub fn Review.new(draft: Draft) -> Review {
  // Each claim is judged by its own words.
  claim result.outlines.size == draft.texts.size
  claim every at, text in draft.texts {
    result.outlines[at].parents
        == citations.parents(citations.find_citations(tokens.split(text), at + 1), draft.texts.size)
      and result.outlines[at].mentions == parts.find_mentions(tokens.split(text))
  }

  // A claim that says "any preceding claim" has every claim before it as a parent.
  claim every at, text in draft.texts {
    if any start in 0..tokens.split(text).size { rules.says_preceding(tokens.split(text), start) } {
      every earlier in 1..=at { result.outlines[at].parents.has(earlier) }
    }
  }

  // A claim is flagged for combining its parents exactly where it first does so.
  claim every at, text in draft.texts {
    rules.flags_combination(
      citations.first_combination(
        citations.find_citations(tokens.split(text), at + 1),
        tokens.split(text),
        draft.texts.size,
      ),
      result.gaps[at],
    )
  }

  // A claim with no gaps has no "the" that went unchecked.
  claim every at, text in draft.texts {
    if result.gaps[at].is_empty() {
      rules.leaves_nothing_unchecked(tokens.split(text), result.outlines[at].mentions)
    }
  }

  split = draft.texts.map(text => tokens.split(text))
  cited = List.filled_by(draft.count(), at => citations.find_citations(split[at], at + 1))
  outlines = List.filled_by(draft.count(), at => Outline {
    parents: citations.parents(cited[at], draft.count()),
    mentions: parts.find_mentions(split[at]),
  })

  found = List.filled_by(draft.count(), at => {
    claim_gaps(outlines, at + 1, draft.texts[at], split[at], cited[at])
  })

  Review { outlines, citations: cited, gaps: found }
}

// Returns a phrase such as "4 claims, 2 gaps" or "3 claims, no gaps, 2 set aside".
pub fn Review.summary(self) -> Text {
  total = @gaps.sum(found => found.size)
  aside = @outlines.sum(outline => outline.mentions.count(mention => mention.role is :set_aside))
  var counts: List<Text> = [
    @gaps.size.with_noun("claim", "claims"),
    if total == 0 { "no gaps" } else { total.with_noun("gap", "gaps") },
  ]
  if aside > 0 { counts.push("{aside.with_commas()} set aside") }
  counts.join(", ")
}

// What a place in a claim inherits. `lineage` is every claim that it builds on, each after its own
// parents, and `parts` is what those introduce, followed by what this claim has so far.
pub data Inheritance { place: Place, lineage: List<Int>, parts: List<Part> }

// Returns what the claim inherits at the offset `caret` in its text, or none if one of its chains
// is broken.
pub fn Review.inherited(self, number: Int, caret: Size) -> Inheritance? {
  require 1 <= number <= @outlines.size
  spec own = @outlines[number - 1].mentions
  claim (result is not none) == chains.has_whole_chains(@outlines, number)
  claim if result is some(found) {
    found.place
        == Place { number, mentions_before: own.count(mention => mention.span.end <= caret) }
      and chains.is_lineage(@outlines, number, found.lineage)
      and found.parts
        == rules.parts_along(@outlines, found.lineage, [])
          + rules.parts_in(own[..found.place.mentions_before], number, [])
  }

  lineage = try chains.ancestors(@outlines, number)
  mentions_before = @outlines[number - 1].mentions.count(mention => mention.span.end <= caret)
  place = Place { number, mentions_before }
  Inheritance { place, lineage, parts: introduced(@outlines, lineage, place, name: []) }
}

// Returns how "the [part]" would fare if it were written at that place.
pub fn Review.verdict_on(self, inheritance: Inheritance, part: Part) -> Verdict {
  chains.judge(@outlines, inheritance.lineage, inheritance.place, parts.name_of(part.label))
}

pub fn Review.reference_at(self, number: Int, caret: Size) -> read Mention? {
  @outlines[number - 1].mentions.first_where(mention => {
    mention.role is :reference and mention.span.start <= caret <= mention.span.end
  })
}

fn claim_gaps(
  claims: [Outline],
  number: Int,
  text: Str,
  split: [tokens.Token],
  cited: [Citation],
) -> List<Gap> {
  require chains.exists(claims, number)
  proved require every parent: Int {
    claims[number - 1].parents.has(parent)
      == any citation in cited { citation.names(parent, claims.size) }
  }

  proved require parts.find_mentions(split) returns _
  proved require claims[number - 1].mentions == parts.find_mentions(split)
  claim rules.are_right(claims, number, result)
  claim if result.is_empty() {
    rules.leaves_nothing_unchecked(split, claims[number - 1].mentions)
  }

  claim rules.flags_combination(citations.first_combination(cited, split, claims.size), result)

  on_parents = cited.flat_map(citation => parent_gaps(citation, number, claims.size))
  prove every citation in cited {
    every parent: Int {
      if number < parent <= claims.size and citation.names(parent, claims.size) {
        any gap in on_parents { gap.problem == :forward_parent(parent) }
      }
    }
  }

  prove rules.flags_forward_parents(claims, number, on_parents)
  prove every gap in on_parents { rules.is_real(claims, number, gap) }

  var all = wording_gaps(text, split, claims[number - 1].mentions)
  all += on_parents
  all += reference_gaps(claims, number, cited)
  prove every gap in all { gap.problem is not :combined_parents }
  if citations.first_combination(cited, split, claims.size) is some(span) {
    all.push(Gap { span, problem: :combined_parents })
  }

  prove every gap in all { rules.is_real(claims, number, gap) }
  prove rules.flags_forward_parents(claims, number, all)
  all.sort_by(gap => gap.span.start)
  all
}

fn wording_gaps(text: Str, split: [tokens.Token], mentions: [Mention]) -> List<Gap> {
  proved require parts.find_mentions(split) returns _
  proved require mentions == parts.find_mentions(split)
  claim if result.is_empty() { rules.leaves_nothing_unchecked(split, mentions) }
  claim rules.flags_unclear_marks(mentions, result)
  claim every gap in result {
    gap.problem is :blank | :broken_mark | :unclear(_) | :unmarked(_)
  }

  if split.is_empty() and mentions.is_empty() {
    return [Gap { span: Span { start: 0, end: 0 }, problem: :blank }]
  }

  broken = parts.find_broken_marks(split).map(span => Gap { span, problem: :broken_mark })
  unclear = mentions.filter(mention => mention.role is :unclear)
  unmarked = phrases.find_unmarked(split, mentions)

  broken
    + unclear.map(mention => Gap { span: mention.span, problem: :unclear(mention.label) })
    + unmarked.map(found => unmarked_gap(found, text))
}

fn unmarked_gap(found: phrases.Unmarked, text: Str) -> Gap {
  Gap { span: found.article, problem: :unmarked(unicode.words(found.quoted.of(text)).join(" ")) }
}

fn parent_gaps(citation: Citation, number: Int, count: Size) -> List<Gap> {
  require 1 <= number <= count
  claim every gap in result {
    gap.problem is :unnumbered_parent
      | :nothing_precedes
      | :doubtful_parents(_)
      | :forward_parent(_)
      | :own_parent
      | :unknown_parent(_)
  }

  claim every parent: Int {
    (any gap in result { gap.problem == :forward_parent(parent) })
      == (number < parent <= count and citation.names(parent, count))
  }

  span = citation.span
  if citation.is_unnumbered() { return [Gap { span, problem: :unnumbered_parent }] }
  numbers = citation.numbers(count)
  if citation.says_preceding() and numbers.is_empty() {
    return [Gap { span, problem: :nothing_precedes }]
  }

  var problems = numbers.filter_map(parent => gaps.parent_problem(number, parent, count))
  if not citation.doubts.is_empty() { problems.insert(0, :doubtful_parents(citation.doubts)) }
  problems.map(problem => Gap { span, problem })
}

fn reference_gaps(claims: [Outline], number: Int, cited: [Citation]) -> List<Gap> {
  require chains.exists(claims, number)
  claim rules.flags_references(claims, number, result)
  claim every gap in result { rules.is_real(claims, number, gap) }
  claim every gap in result {
    gap.problem is :broken_chain | :missing(_, _) | :ambiguous(_, _, _)
  }

  lineage = chains.ancestors(claims, number)
    else return [Gap { span: cited[0].span, problem: :broken_chain }]

  var found = List<Gap>()
  for at in 0..claims[number - 1].mentions.size {
    invariant every earlier in 0..at { rules.flags_reference(claims, number, earlier, found) }

    found += gaps_at(claims, lineage, Place { number, mentions_before: at })
  }

  found
}

// Returns the gaps of the mention that comes right after this place.
fn gaps_at(claims: [Outline], lineage: [Int], place: Place) -> List<Gap> {
  require chains.exists(claims, place.number)
  require place.mentions_before < claims[place.number - 1].mentions.size
  claim rules.flags_reference(claims, place.number, place.mentions_before, result)
  claim every gap in result {
    rules.is_real_at(claims, place.number, place.mentions_before, gap)
  }

  Mention { role, label, name, span } = claims[place.number - 1].mentions[place.mentions_before]
  if role is not :reference { return [] }
  var found = List<Gap>()
  verdict = chains.judge(claims, lineage, place, name)
  if verdict.missing_along is some(chain) {
    found.push(Gap { span, problem: :missing(label, chain + [place.number]) })
  }

  if verdict.ambiguous_along is some(chain) {
    candidates = introduced(claims, chain, place, name)
    found.push(Gap { span, problem: :ambiguous(label, chain + [place.number], candidates) })
  }

  found
}

// Returns the parts that fit `name`: those that the `ancestors` introduce, and then those before
// `place` in its claim.
fn introduced(claims: [Outline], ancestors: [Int], place: Place, name: [Text]) -> List<Part> {
  require chains.exists(claims, place.number)
  require place.mentions_before <= claims[place.number - 1].mentions.size
  spec earlier = claims[place.number - 1].mentions[..place.mentions_before]
  claim result
    == rules.parts_along(claims, ancestors, name) + rules.parts_in(earlier, place.number, name)

  var found = List<Part>()
  for number in ancestors {
    add_parts(edit found, claims[number - 1].mentions, number, name)
  }

  add_parts(
    edit found,
    claims[place.number - 1].mentions[..place.mentions_before],
    place.number,
    name,
  )
  found
}

fn add_parts(edit found: List<Part>, mentions: [Mention], number: Int, name: [Text]) {
  claim found == old found + rules.parts_in(mentions, number, name)

  for mention in mentions {
    if mention.role is :introduction and parts.fits(name, mention.name) {
      found.push(Part { label: mention.label, number })
    }
  }
}
