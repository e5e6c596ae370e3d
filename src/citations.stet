// Reads a claim's parents from its own words, as in "of claim 2 or 3" and "of any of claims 1 to
// 4".
import unicode
import ./edits { Edit }
import ./linking
import ./parts
import ./quantities
import ./rules
import ./tokens { Span, Token, symbol_at, word_at }

part citations_doubts, citations_pairs, citations_preceding, citations_renumbering, citations_run

// What links a number to the one before it. The first has `alternative`. `addition` is "and".
type Joiner = comma | alternative | slash | addition | range

// `is_named` is whether the word "claim" comes right before it, so that it can't be a count or a
// list's label.
data Cited { number: Int, joiner: Joiner, is_named: Bool, ends_like_label: Bool, span: Span }

// The word "claim" or "claims", and the numbers after it. It has none if they can't be read, as in
// "the last claim". Or else it's all of a wording such as "any preceding claim", which needs none.
pub type Citation {
  pub readonly span: Span,
  cited: List<Cited>,
  // The numbers, at its end or soon after it, that may or may not be claims. `cited` is a guess.
  pub readonly doubts: List<Int>,
  preceding: Preceding? = none,
}

pub fn Citation.is_unnumbered(self) -> Bool { @cited.is_empty() and not @says_preceding() }

pub fn Citation.says_preceding(self) -> Bool { @preceding is not none }

// Whether renumbering the claims from this one on would act on a guess.
pub fn Citation.is_unsure_from(self, number: Int) -> Bool {
  if @doubts.is_empty() { return false }
  if @preceding is some(wording) and wording.own_number >= number { return true }
  (@doubts + @cited.map(each => each.number)).any(each => each >= number)
}

// `own_number` is that of the claim that these tokens are from.
pub fn find_citations(tokens: [Token], own_number: Int) -> List<Citation> {
  claim every citation in result { are_written(citation.cited, tokens) }

  // The word "claim" is never passed over.
  claim every at, token in tokens {
    if word_at(tokens, at) is "claim" | "claims" {
      any citation in result {
        citation.span.start == token.span.start or citation.goes_past(token)
      }
    }
  }

  // A wording such as "any preceding claim" is found exactly when the claim has one.
  claim (any at in 0..tokens.size { rules.says_preceding(tokens, at) })
    == any citation in result { citation.says_preceding() }
  claim every citation in result {
    if citation.preceding is some(wording) { wording.own_number == own_number }
  }

  var citations = List<Citation>(), open_parens = 0
  for at, token in tokens {
    invariant (any start in 0..at { preceding_end(tokens, start) is not none })
      == any citation in citations { citation.says_preceding() }

    match symbol_at(tokens, at) {
      "(" => open_parens += 1
      ")" if open_parens > 0 => open_parens -= 1
      else => {}
    }

    if read_preceding(tokens, at, own_number) is some(citation) {
      citations.push(citation)
      continue
    }

    if not is_claim_word(word_at(tokens, at)) { continue }

    // "Claim 1 to claim 3" is one citation, and so is "any preceding claim".
    if citations.last() is some(previous) and previous.goes_past(token) { continue }
    citations.push(read_citation(tokens, at, is_in_parens: open_parens > 0))
  }

  citations
}

pub fn starts_citation(tokens: [Token], at: Size) -> Bool {
  is_claim_word(word_at(tokens, at)) or preceding_end(tokens, at) is not none
}

fn is_claim_word(word: Str) -> Bool {
  word is "claim" | "claims" or split_at_digits(word).0 is "claim" | "claims"
}

// Returns what's before a word's first digits, those digits, and the rest.
fn split_at_digits(word: Str) -> (Str, Str, Str) {
  (before, rest) = unicode.split_prefix_where(word, char => not char.is_digit())
  (digits, after) = unicode.split_prefix_where(rest, char => char.is_digit())
  (before, digits, after)
}

fn Citation.goes_past(self, token: Token) -> Bool { @span.start < token.span.start < @span.end }

// Whether each of these is one of the text's own numbers, and has its value.
spec fn are_written(cited: [Cited], tokens: [Token]) -> Bool {
  every each in cited {
    any token in tokens {
      token.kind is :number and token.span == each.span and token.text.to_int() == each.number
    }
  }
}

// Reads the citation that starts with the word here, which is "claim", "claims" or one such as
// "claim2".
fn read_citation(tokens: [Token], at: Size, is_in_parens: Bool) -> Citation {
  require at < tokens.size
  claim are_written(result.cited, tokens)
  claim result.span.start == tokens[at].span.start and result.preceding is none

  Token { text: word, span, .. } = tokens[at]
  if word is not "claim" | "claims" {
    return Citation { span, cited: [], doubts: doubts_with_no_parent(tokens[at..]) }
  }

  lead: Lead = if word == "claims" { :plural } else { :singular }
  run = read_run(tokens[at + 1..], lead, is_in_parens)
    else return Citation { span, cited: [], doubts: [] }
  cited = run.parents()
  last = cited.last() else return Citation { span, cited, doubts: doubts_with_no_parent(run.after) }
  Citation {
    span: Span { start: span.start, end: last.span.end },
    cited,
    doubts: doubts_with_parents(run, rest: tokens_after(last.span, tokens)),
  }
}

fn tokens_after(span: Span, tokens: [Token]) -> [Token] {
  tokens[tokens.partition_point(token => token.span.start < span.end)..]
}

// Whether a citation names this number, in a draft of `count` claims. A range that runs outside the
// draft is a slip, and names only its two ends.
pub spec fn Citation.names(self, number: Int, count: Int) -> Bool {
  if @preceding is some(wording) { return 1 <= number < wording.own_number }
  any at in 0..@cited.size { is_named_at(@cited, at, number, count) }
}

spec fn is_named_at(cited: [Cited], at: Int, number: Int, count: Int) -> Bool {
  end = cited.get(at) else return false
  if end.number == number { return true }
  start = cited.get(at - 1) else return false
  end.joiner is :range
    and (1 <= start.number <= number <= end.number <= count
      or 1 <= end.number <= number <= start.number <= count)
}

// Returns the numbers that this citation names, in order.
pub fn Citation.numbers(self, count: Size) -> List<Int> {
  claim every number: Int { result.has(number) == @names(number, count) }

  if @preceding is some(wording) { return numbers_before(wording.own_number) }
  var numbers = List<Int>()
  for at, each in @cited {
    invariant every number: Int {
      numbers.has(number) == any earlier in 0..at { is_named_at(@cited, earlier, number, count) }
    }

    numbers.push(each.number)
    if each.joiner is not :range { continue }
    previous = @cited[at - 1].number
    (low, high) = (min(previous, each.number), max(previous, each.number))
    if 1 <= low and high <= count {
      for number in low..high { numbers.push(number) }
    }
  }

  sorted_once(numbers)
}

// Returns every number that the citations name, in order. Each is an alternative parent.
pub fn parents(citations: [Citation], count: Size) -> List<Int> {
  claim every number: Int {
    result.has(number) == any citation in citations { citation.names(number, count) }
  }

  sorted_once(citations.flat_map(citation => citation.numbers(count)))
}

pub fn parents_in(text: Str, own_number: Int, count: Size) -> List<Int> {
  parents(find_citations(tokens.split(text), own_number), count)
}

fn sorted_once(take numbers: List<Int>) -> List<Int> {
  claim every number: Int { result.has(number) == (old numbers).has(number) }

  numbers.sort()
  numbers.dedup()
  numbers
}

// Returns a list such as "1, 2 or 4".
pub fn spell_out(numbers: [Int], conjunction: Str) -> Text {
  last = numbers.last() else return ""
  others = numbers[..numbers.size - 1].map(number => "{number}").join(", ")
  if others.is_empty() { "{last}" } else { "{others} {conjunction} {last}" }
}
