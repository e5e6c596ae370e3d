// Checks a whole draft, and lists each claim's gaps.
import ./chains { Outline, Place }
import ./citations { Citation }
import ./draft { Draft }
import ./gaps { Gap, Part, Problem }
import ./parts { Mention }
import ./tokens { Span }

// Each list has an item for each claim, in order. A claim's gaps are in the order of its text.
pub type Review {
  pub readonly outlines: List<Outline>,
  pub readonly citations: List<List<Citation>>,
  pub readonly gaps: List<List<Gap>>,
}

pub fn Review.new(draft: Draft) -> Review {
  split = draft.texts.map(text => tokens.split(text))
  cited = split.map(each => citations.find_citations(each))
  outlines = List.filled_by(draft.count(), at => Outline {
    parents: citations.parents(cited[at], draft.count()),
    mentions: parts.find_mentions(split[at]),
  })

  found = List.filled_by(draft.count(), at => {
    var all = wording_gaps(split[at], outlines[at].mentions)
    all += parent_gaps(cited[at], at + 1, draft.count())
    all += reference_gaps(outlines, at + 1, cited[at])
    all.sort_by(gap => gap.span.start)
    all
  })

  Review { outlines, citations: cited, gaps: found }
}

pub fn Review.gap_count(self) -> Int { @gaps.sum(found => found.size) }

fn wording_gaps(split: [tokens.Token], mentions: [Mention]) -> List<Gap> {
  if split.is_empty() {
    return [Gap { span: Span { start: 0, end: 0 }, problem: :blank }]
  }

  broken = parts.find_broken_marks(split).map(span => Gap { span, problem: :broken_mark })
  unclear = mentions.filter(mention => mention.role is :unclear)
  broken + unclear.map(mention => Gap { span: mention.span, problem: :unclear(mention.label) })
}

fn parent_gaps(cited: [Citation], number: Int, count: Size) -> List<Gap> {
  var found = List<Gap>()
  for citation in cited {
    span = citation.span
    if citation.is_unnumbered() { found.push(Gap { span, problem: :unnumbered_parent }) }
    for parent in citation.numbers(count) {
      if gaps.parent_problem(number, parent, count) is some(problem) {
        found.push(Gap { span, problem })
      }
    }
  }

  found
}

fn reference_gaps(claims: [Outline], number: Int, cited: [Citation]) -> List<Gap> {
  lineage = chains.ancestors(claims, number)
    else return [Gap { span: cited[0].span, problem: :broken_chain }]

  var found = List<Gap>()
  for at, mention in claims[number - 1].mentions {
    if mention.role is not :reference { continue }
    Mention { label, name, span, .. } = mention
    place = Place { number, mentions_before: at }
    verdict = chains.judge(claims, lineage, place, name)
    if verdict.missing_along is some(chain) {
      found.push(Gap { span, problem: :missing(label, chain + [number]) })
    }

    if verdict.ambiguous_along is some(chain) {
      candidates = fitting_parts(claims, chain, place, name)
      found.push(Gap { span, problem: :ambiguous(label, chain + [number], candidates) })
    }
  }

  found
}

fn fitting_parts(claims: [Outline], chain: [Int], place: Place, name: [Text]) -> List<Part> {
  var found = List<Part>()
  for number in chain + [place.number] {
    for mention in mentions_up_to(claims, number, place) {
      if mention.role is :introduction and parts.fits(name, mention.name) {
        found.push(Part { label: mention.label, number })
      }
    }
  }

  found
}

// Returns a claim's mentions, without those that come after `place` if that's in this claim.
fn mentions_up_to(claims: [Outline], number: Int, place: Place) -> [Mention] {
  mentions = claims[number - 1].mentions[..]
  if number == place.number { mentions[..place.mentions_before] } else { mentions }
}
