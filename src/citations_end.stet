// Works out where a citation ends, since its numbers can run on into a quantity, as in "of claim 1,
// 2 to 5 mm thick". `run` is all of those numbers, and `after` is the tokens that follow them.
part of citations

// Returns the position in `run` at which a quantity most likely starts, if any does.
fn quantity_start(run: [Cited], after: [Token], is_plural: Bool) -> Size? {
  first = try run.find_last_where(each => each.is_named or each.joiner is not :range | :slash)
  last = run.size - 1
  can_end = is_complete(run[..first], is_plural)
  ends_with_range = first < last and run[last].joiner is :range
  match (run[first].joiner, sequel_of(after)) {
    (:comma, :counted) => first
    (:addition, :counted) | (:comma, :countable) if can_end => first
    // As in "tightening the clamp of claim 1 to 20 Nm".
    (_, :counted) if ends_with_range and is_complete(run[..last], is_plural) => last
    else => none
  }
}

// Returns the numbers that another fair reading would treat differently from `quantity_start`'s.
fn numbers_in_doubt(run: [Cited], after: [Token], is_plural: Bool) -> List<Int> {
  strays: List<Int> = if stray_number(after) is some(number) { [number] } else { [] }
  named = run.find_last_where(each => each.is_named) else return strays
  starts = List
    .filled_by(run.size, at => at)
    .filter(at => at > named and can_start_quantity(run, at, is_plural))
  first: Size? = match sequel_of(after) {
    :uncounted => none
    :countable | :unknown => starts.first()
    :counted => {
      is_settled = starts.size == 1 and starts[0] == quantity_start(run, after, is_plural)
      if is_settled or named == run.size - 1 { return [] }
      starts.first() else (run.size - 1)
    }
  }

  run[(first else run.size)..].map(each => each.number) + strays
}

fn can_start_quantity(run: [Cited], at: Size, is_plural: Bool) -> Bool {
  match run[at].joiner {
    :alternative | :slash => false
    :addition | :range => not is_plural or at >= 2
    :comma => {
      // The 3 of "claims 1, 2, 3 or 5" is in a list that rises to its "or", and is part of it.
      is_inside_list = run[at - 1].number < run[at].number
        and run[at..].any(each => each.joiner is :alternative | :addition)
      is_complete(run[..at], is_plural) or not is_inside_list
    }
  }
}

// Returns a number that may carry the citation on, as in "claims 1; 2" and "claim 1 (or 2)".
fn stray_number(after: [Token]) -> Int? {
  at = try after.find_where(
    token => token.kind is not :symbol and not joining_words.has(token.text)
  )
  if after[at].kind is not :number { return number_run_into(word_at(after, at)) }
  if sequel_of(after[at + 1..]) is :counted { none } else { after[at].text.to_int() }
}

const joining_words: List<Text> = [
  "or", "and", "to", "through", "thru", "up", "until", "of", "else", "also", "alternatively",
  "except",
]

// Returns the number in a word that has lost a space, such as "claim2", "or2" or "2wherein".
fn number_run_into(word: Str) -> Int? {
  (before, digits, after) = split_at_digits(word)
  is_slip = if before.is_empty() {
    joining_words.has(after) or not can_be_counted(after, "")
  } else {
    joining_words.has(before) or before is "claim" | "claims"
  }

  if is_slip { digits.to_int() } else { none }
}

// Returns what's before a word's first digits, those digits, and the rest.
fn split_at_digits(word: Str) -> (Str, Str, Str) {
  (before, rest) = unicode.split_prefix_where(word, char => not char.is_digit())
  (digits, after) = unicode.split_prefix_where(rest, char => char.is_digit())
  (before, digits, after)
}

// Whether the number before these tokens could label an item of a list, as in "2) a" and "2. a".
fn closes_label(after: [Token], is_in_parens: Bool) -> Bool {
  match symbol_at(after, 0) {
    ")" => not is_in_parens
    "." => after.any(token => token.kind is :word | :number | :mark)
    else => false
  }
}

// Whether a citation could end after these numbers, which "claims 1, 2" couldn't.
fn is_complete(cited: [Cited], is_plural: Bool) -> Bool {
  not is_plural or cited.count(each => each.joiner is not :comma) >= 2
}

// Whether the number before these tokens is a quantity: surely, probably, perhaps, or not.
type Sequel = counted | countable | unknown | uncounted

fn sequel_of(after: [Token]) -> Sequel {
  next = after.first() else return :uncounted
  match next.kind {
    :mark => if parts.has_plus(next.text) { :countable } else { :counted }
    _ if units.has(next.text) => :counted
    :number => :countable
    :word if can_be_counted(next.text, word_at(after, 1)) => :countable
    :symbol if next.text is not "," | "." | ";" | ":" | ")" => :unknown
    else => :uncounted
  }
}

const units: List<Text> = [
  "mm",
  "cm",
  "inch",
  "inches",
  "degrees",
  "percent",
  "nm",
  "psi",
  "%",
  "°",
  "\"",
  "'",
  "\u{2019}",
  "\u{201d}",
  "\u{2032}",
  "\u{2033}",
]

table can_be_counted(word: Str, next: Str) -> Bool {
  "or"                                    | "more" or "fewer" or "less" => true
  "or" or "and" or "with"                 | _                           => false
  "wherein" or "where" or "whereby" or "which" | _                      => false
  "comprising" or "having" or "including" | _                           => false
  "characterized" or "characterised"      | _                           => false
  "further"                               | "comprising" or "having" or "including" or "the" => false
  "adapted" or "arranged" or "configured" | "to" or "for"               => false
  "when"                                  | _                           => false
  "in"                                    | "which"                     => false
  _                                       | _                           => true
}
