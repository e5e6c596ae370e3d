// Finds the counts, sizes and measurements in a claim. The rest are all built on the count:
// - A count is numbers with any links and bound, as in "two", "2 to 4" and "at least one".
// - A size is a count that's all in digits and has no bound, as in "a 1/4 inch bolt". It's offered
//   as part of a name.
// - A quantity is a count, a group or both, as in "one set of". It can come between an article and
//   its mark.
// - A measurement is quantities and decimals that are linked, as in "1 1/2" and "2 through 4.5".
//   Before a unit or a mark, its numbers aren't in doubt as parents.
//
// Each `_start` function returns where the one that ends its tokens starts, or their size if
// there's none.
import ./dashes
import ./rules
import ./tokens { Token, is_decimal, symbol_at, word_at }

const number_words: List<Text> = [
  "one", "two", "three", "four", "five", "six", "seven", "eight", "nine", "ten", "eleven", "twelve",
]

pub fn is_number_word(word: Str) -> Bool { number_words.has(word) }

pub fn is_count(tokens: [Token], at: Int) -> Bool {
  tokens.get(at)?.kind is :number or is_number_word(word_at(tokens, at))
}

fn count_start(before: [Token]) -> Size {
  claim result <= before.size
  claim every at in result..before.size { not rules.is_mark_or_article(before[at]) }

  var start = before.size - if ends_with_words(before, "or", "more") { 3 } else { 1 }
  if not is_count(before, start) { return before.size }
  while is_count(before, start - 2) and links_counts(before[start - 1], before[start]) {
    start -= 2
  }

  if is_bound(word_at(before, start - 2), word_at(before, start - 1)) { start - 2 } else { start }
}

// The comma of "1,000" is inside a count, but not that of "claim 1, 2 [pins]".
fn links_counts(link: Token, next: Token) -> Bool {
  if link.kind is :mark { return false }
  link.text is "or" | "to" | "/"
    or dashes.joins_counts(link.text)
    or (link.text == "," and link.span.end == next.span.start)
}

table is_bound(first: Str, second: Str) -> Bool {
  "at"                        | "least" or "most" => true
  "more" or "fewer" or "less" | "than"            => true
  "up"                        | "to"              => true
  _                           | _                 => false
}

fn ends_with_words(before: [Token], first: Str, second: Str) -> Bool {
  word_at(before, before.size - 2) == first and word_at(before, before.size - 1) == second
}

pub fn size_start(before: [Token]) -> Size {
  start = count_start(before)
  has_words = before[start..].any(token => token.kind is :word and token.text is not "or" | "to")
  if has_words { before.size } else { start }
}

// Whether the number here is linked to more of its size, as the 1 of "1/4-inch" is. The link is the
// next token, and the one after that needs only to start with a digit.
pub fn size_goes_on(tokens: [Token], at: Size) -> Bool {
  tokens.get(at + 2) is some(next)
    and next.kind is not :mark
    and next.text[0].is_digit()
    and links_counts(tokens[at + 1], next)
}

// A count can be on either side of a group, as in "one set of [pins]" and "a set of two [pins]".
pub fn quantity_start(before: [Token]) -> Size {
  claim result <= before.size
  claim every at in result..before.size { not rules.is_mark_or_article(before[at]) }
  claim if word_at(before, before.size - 1) is "the" | "said" | "each" { result == before.size }

  group_end = count_start(before)
  if ends_with_group(before[..group_end]) {
    count_start(before[..group_end - 2])
  } else {
    group_end
  }
}

const group_words: List<Text> = ["plurality", "pair", "set", "series"]

fn ends_with_group(before: [Token]) -> Bool {
  word_at(before, before.size - 1) == "of" and group_words.has(word_at(before, before.size - 2))
}

pub fn measurement_start(before: [Token]) -> Size {
  var start = before.size, end = before.size
  loop {
    first = if is_decimal(before, end - 1) { end - 1 } else { quantity_start(before[..end]) }
    if first == end { return start }
    start = first
    end = link_start(before, start) else return start
  }
}

// Returns where the words start that would make one measurement of the number at `start` and one
// before it. A fraction needs none, and nor does "up to 4".
fn link_start(before: [Token], start: Size) -> Size? {
  for at in max(start - 2, 0)..=start {
    if range_link_size(before[at..]) is some(size) and at + size >= start { return at }
  }

  if word_at(before, start - 1) == "or" { return start - 1 }
  if symbol_at(before, start + 1) == "/" { start } else { none }
}

// Returns how many tokens it takes, if these start with what links the ends of a range. That's the
// same for a measurement as for claims, and takes in more than `links_counts` does.
pub fn range_link_size(tokens: [Token]) -> Size? {
  match (word_at(tokens, 0), symbol_at(tokens, 0)) {
    ("up" | "through", _) if word_at(tokens, 1) == "to" => 2
    (_, "-") if symbol_at(tokens, 1) == "-" => 2
    ("to" | "through" | "thru", _) => 1
    (_, symbol) if dashes.is_dash(symbol) => 1
    else => none
  }
}

pub fn is_unit(text: Str) -> Bool { units.has(text) }

const units: List<Text> = [
  "mm",
  "cm",
  "inch",
  "inches",
  "degrees",
  "percent",
  "nm",
  "psi",
  "%",
  "°",
  "\"",
  "'",
  "\u{2019}",
  "\u{201d}",
  "\u{2032}",
  "\u{2033}",
]
