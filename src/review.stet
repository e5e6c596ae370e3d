// Checks a whole draft, and lists each claim's gaps.
import ./chains { Outline, Place, Verdict }
import ./citations { Citation }
import ./draft { Draft }
import ./gaps { Gap, Part, Problem }
import ./parts { Mention }
import ./tokens { Span }

// Each list has an item for each claim, in order. A claim's gaps are in the order of its text.
pub type Review {
  pub readonly outlines: List<Outline>,
  pub readonly citations: List<List<Citation>>,
  pub readonly gaps: List<List<Gap>>,
}

pub fn Review.new(draft: Draft) -> Review {
  split = draft.texts.map(text => tokens.split(text))
  cited = split.map(each => citations.find_citations(each))
  outlines = List.filled_by(draft.count(), at => Outline {
    parents: citations.parents(cited[at], draft.count()),
    mentions: parts.find_mentions(split[at]),
  })

  found = List.filled_by(draft.count(), at => {
    var all = wording_gaps(split[at], outlines[at].mentions)
    all += parent_gaps(cited[at], at + 1, draft.count())
    all += reference_gaps(outlines, at + 1, cited[at])
    all.sort_by(gap => gap.span.start)
    all
  })

  Review { outlines, citations: cited, gaps: found }
}

// Returns a phrase such as "4 claims, 2 gaps".
pub fn Review.summary(self) -> Text {
  total = @gaps.sum(found => found.size)
  "{@gaps.size.with_noun("claim", "claims")}, {if total == 0 { "no gaps" } else { total.with_noun("gap", "gaps") }}"
}

// What a place in a claim inherits. `lineage` is every claim that it builds on, each after its own
// parents, and `parts` is what those introduce, followed by what this claim has so far.
pub data Inheritance { place: Place, lineage: List<Int>, parts: List<Part> }

// `caret` is an offset in the claim's text. It's none if one of the claim's chains is broken.
pub fn Review.inherited(self, number: Int, caret: Size) -> Inheritance? {
  lineage = try chains.ancestors(@outlines, number)
  mentions_before = @outlines[number - 1].mentions.count(mention => mention.span.end <= caret)
  place = Place { number, mentions_before }
  Inheritance { place, lineage, parts: introduced(@outlines, lineage, place, _ => true) }
}

// Returns how "the [part]" would fare if it were written at that place.
pub fn Review.verdict_on(self, inheritance: Inheritance, part: Part) -> Verdict {
  chains.judge(@outlines, inheritance.lineage, inheritance.place, parts.name_of(part.label))
}

pub fn Review.reference_at(self, number: Int, caret: Size) -> read Mention? {
  @outlines[number - 1].mentions.first_where(mention => {
    mention.role is :reference and mention.span.start <= caret <= mention.span.end
  })
}

fn wording_gaps(split: [tokens.Token], mentions: [Mention]) -> List<Gap> {
  if split.is_empty() {
    return [Gap { span: Span { start: 0, end: 0 }, problem: :blank }]
  }

  broken = parts.find_broken_marks(split).map(span => Gap { span, problem: :broken_mark })
  unclear = mentions.filter(mention => mention.role is :unclear)
  broken + unclear.map(mention => Gap { span: mention.span, problem: :unclear(mention.label) })
}

fn parent_gaps(cited: [Citation], number: Int, count: Size) -> List<Gap> {
  var found = List<Gap>()
  for citation in cited {
    span = citation.span
    if citation.is_unnumbered() { found.push(Gap { span, problem: :unnumbered_parent }) }
    for parent in citation.numbers(count) {
      if gaps.parent_problem(number, parent, count) is some(problem) {
        found.push(Gap { span, problem })
      }
    }
  }

  found
}

fn reference_gaps(claims: [Outline], number: Int, cited: [Citation]) -> List<Gap> {
  lineage = chains.ancestors(claims, number)
    else return [Gap { span: cited[0].span, problem: :broken_chain }]

  var found = List<Gap>()
  for at, mention in claims[number - 1].mentions {
    if mention.role is not :reference { continue }
    Mention { label, name, span, .. } = mention
    place = Place { number, mentions_before: at }
    verdict = chains.judge(claims, lineage, place, name)
    if verdict.missing_along is some(chain) {
      found.push(Gap { span, problem: :missing(label, chain + [number]) })
    }

    if verdict.ambiguous_along is some(chain) {
      candidates = introduced(claims, chain, place, part => parts.fits(name, part.name))
      found.push(Gap { span, problem: :ambiguous(label, chain + [number], candidates) })
    }
  }

  found
}

// Returns the wanted parts that the `ancestors` introduce, and then those before `place` in its
// claim.
fn introduced(
  claims: [Outline],
  ancestors: [Int],
  place: Place,
  is_wanted: fn(Mention) -> Bool,
) -> List<Part> {
  var found = List<Part>()
  for number in ancestors + [place.number] {
    for mention in mentions_up_to(claims, number, place) {
      if mention.role is :introduction and is_wanted(mention) {
        found.push(Part { label: mention.label, number })
      }
    }
  }

  found
}

// Returns a claim's mentions, without those that come after `place` if that's in this claim.
fn mentions_up_to(claims: [Outline], number: Int, place: Place) -> [Mention] {
  mentions = claims[number - 1].mentions[..]
  if number == place.number { mentions[..place.mentions_before] } else { mentions }
}
