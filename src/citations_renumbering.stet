// Rewrites a claim's citations after a change of order, so that they name the same claims.
part of citations

// Returns `text` with each number that it cites replaced by `new_number`'s, and with numbers for
// an "any preceding claim" that would come to name other claims. Nothing else changes. `count` and
// `new_count` are the sizes of the draft before and after.
pub fn renumber(
  text: Str,
  own_number: Int,
  count: Size,
  new_count: Size,
  new_number: fn(Int) -> Int,
) -> Text {
  claim changes_only_citations(text, own_number, result)

  found = find_citations(tokens.split(text), own_number)
  changes = found.flat_map(citation => citation.renumbering(count, new_count, new_number))
  prove are_inside(changes, found)
  edits.apply(text, changes)
}

// Whether every byte that's outside a citation is the same in `after`.
pub spec fn changes_only_citations(before: Str, own_number: Int, after: Str) -> Bool {
  any changes: [Edit] {
    are_inside(changes, find_citations(tokens.split(before), own_number))
      and edits.are_in_order(before, changes)
      and after.bytes == edits.applied(before, changes)
  }
}

spec fn are_inside(changes: [Edit], citations: [Citation]) -> Bool {
  every change in changes {
    any citation in citations { citation.covers(change.span) }
  }
}

// Whether this span runs from one of the cited numbers to another, or the same one. With "any
// preceding claim", it's inside those words.
spec fn Citation.covers(self, span: Span) -> Bool {
  if @says_preceding() { return @span.start <= span.start and span.end == @span.end }
  (any each in @cited { each.span.start == span.start })
    and any each in @cited { each.span.end == span.end }
}

fn Citation.renumbering(
  self,
  count: Size,
  new_count: Size,
  new_number: fn(Int) -> Int,
) -> List<Edit> {
  claim every change in result { @covers(change.span) }

  wanted = sorted_once(@numbers(count).map(number => new_number(number)))
  if @preceding is some(wording) {
    return wording.renumbering(@span, new_number(wording.own_number), wanted)
  }

  if @numbers(new_count) == wanted { return [] }

  // The user's own wording stays, unless the claims in a range have stopped being neighbors.
  numbers = @cited.map(each => new_number(each.number)).sorted()
  if @with_numbers(numbers).numbers(new_count) == wanted {
    return List.filled_by(@cited.size, at => Edit { span: @cited[at].span, text: "{numbers[at]}" })
  }

  // Only its "claim" keeps the last number of "claim 1 to claim 3) a" from being a label.
  last = @cited[@cited.size - 1]
  span = Span { start: @cited[0].span.start, end: last.span.end }
  [Edit { span, text: spell_out(wanted, if last.ends_like_label { "or claim" } else { "or" }) }]
}

fn Citation.with_numbers(take self, numbers: [Int]) -> Citation {
  for at, edit each in @cited { each.number = numbers[at] }
  self
}

// Returns what makes the wording at `span` name the `wanted` claims, once its own has `new_number`.
// In claim 1 it names no claim, which numbers can't say, so it's left as it is.
fn Preceding.renumbering(self, span: Span, new_number: Int, wanted: [Int]) -> List<Edit> {
  if wanted == numbers_before(new_number) { return [] }
  (some(first), some(last)) = (wanted.first(), wanted.last()) else return []
  if first == last { return [Edit { span, text: "claim {first}" }] }

  is_range = wanted.size > 2 and last - first == wanted.size - 1
  numbers = if is_range { "{first} to {last}" } else { spell_out(wanted, "or") }
  rest = Span { start: span.start + @opening_size, end: span.end }
  [Edit { span: rest, text: "of claims {numbers}" }]
}
