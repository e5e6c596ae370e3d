// Decides which numbers are in doubt, as they may or may not be parents. From a citation's last
// parent on, there are four kinds:
// 1. A number that was taken for a list's label: "claim 4 and 2) a [wrench]".
// 2. Numbers of the run that could be parents or a quantity: "claim 1 and 4 pins".
// 3. A stray number just after the run: "claims 1; 2".
// 4. Later numbers that come after "or", "and" or another doubt: "claim 2 or preferably 4".
part of citations

// `rest` is all that follows the run's last parent.
fn doubts_with_parents(run: Run, rest: [Token]) -> List<Int> {
  with_later_doubts(listed(run.label()) + doubts_at_end(run), rest)
}

// A "claim" that names no parent, as in "claim2" or "claim #2", can only have a stray number.
fn doubts_with_no_parent(rest: [Token]) -> List<Int> { listed(stray_number(rest)) }

// `rest` is all that follows a wording such as "any preceding claim". A number that would be a
// parent after "claim 1", as in "any of the preceding claims, 2 or 3", may be meant to limit it. So
// if the run's end has no doubts, each number before any quantity is one, even a label.
fn doubts_after_wording(rest: [Token]) -> List<Int> {
  run = read_run(rest, :wording) else return with_later_doubts([], rest)
  limits = run.before_quantity()

  // In "any preceding claim to claim 2", the numbers are a citation of their own.
  if limits.first() is some(first) and first.is_named { return with_later_doubts([], rest) }
  at_end = doubts_at_end(run)
  with_later_doubts(if at_end.is_empty() { limits.map(each => each.number) } else { at_end }, rest)
}

fn listed(number: Int?) -> List<Int> {
  if number is some(only) { [only] } else { [] }
}

// Kinds 2 and 3: returns the numbers that another fair reading would treat differently from
// `before_quantity`'s, and then any stray number.
fn doubts_at_end(run: Run) -> List<Int> {
  size = run.numbers.size
  past_named = if run.numbers.find_last_where(each => each.is_named) is some(at) {
    at + 1
  } else {
    0
  }

  starts =
    List.filled_by(size, at => at).filter(at => at >= past_named and could_start_quantity(run, at))
  first = match sequel_of(run.after) {
    :uncounted => size
    :countable | :unknown => starts.first() else size
    :counted => {
      is_settled = starts is [only] and only == run.before_quantity().size
      if is_settled or past_named == size { return [] }
      starts.first() else (size - 1)
    }
  }

  run.numbers[first..].map(each => each.number) + listed(stray_number(run.after))
}

fn could_start_quantity(run: Run, at: Size) -> Bool {
  match run.numbers[at].joiner {
    :alternative | :slash => false
    :addition | :range => not run.is_plural or at >= 2
    :comma => run.can_end_before(at) or not is_inside_list(run.numbers, at)
  }
}

// The 3 of "claims 1, 2, 3 or 5" is in a list that rises to its "or", and is part of it.
fn is_inside_list(numbers: [Cited], at: Size) -> Bool {
  numbers[at - 1].number < numbers[at].number
    and numbers[at..].any(each => each.joiner is :alternative | :addition)
}

// Returns a number that may carry the citation on, as in "claims 1; 2" and "claim 1 (or 2)".
fn stray_number(after: [Token]) -> Int? {
  at = try after.find_where(
    token => token.kind is not :symbol and not linking.is_joining_word(token.text)
  )
  if after[at].kind is not :number { return number_run_into(word_at(after, at)) }
  if sequel_of(after[at + 1..]) is :counted { none } else { after[at].text.to_int() }
}

// Returns the number in a word that has lost a space, such as "claim2", "or2" or "2wherein".
fn number_run_into(word: Str) -> Int? {
  (before, digits, after) = split_at_digits(word)
  is_slip = if before.is_empty() {
    linking.is_joining_word(after) or not linking.can_be_counted(after, "")
  } else {
    linking.is_joining_word(before) or before is "claim" | "claims"
  }

  if is_slip { digits.to_int() } else { none }
}

// Kind 4: returns the `nearest` numbers in doubt and then the later ones, each once. `rest` is all
// that follows the last parent.
fn with_later_doubts(nearest: [Int], rest: [Token]) -> List<Int> {
  var later = List<(Size, Int)>(), is_joined = not nearest.is_empty()
  for at, token in rest {
    if token.kind is :mark or quantities.is_unit(token.text) {
      start = quantities.measurement_start(rest[..at])
      later.truncate(later.partition_point(((position, _)) => position < start))
    }

    if ends_stretch(rest, at) { break }
    if split_at_digits(word_at(rest, at)).0 is "or" | "and" { is_joined = true }
    if is_joined and number_in(token) is some(number) { later.push((at, number)) }
  }

  Set.of(nearest + later.map(((_, number)) => number)).keys()
}

// The parent isn't in `rest`, so it isn't taken for a count that the "with" of "claim 1 with"
// follows.
fn ends_stretch(rest: [Token], at: Size) -> Bool {
  if rest[at].kind is not :word { return rest[at].kind is :mark | :stray_bracket }
  word = rest[at].text
  parts.is_article(word)
    or starts_citation(rest, at)
    or word == "about"
    or (word is not "to" | "through" and linking.ends_phrase(rest, at))
}

fn number_in(token: Token) -> Int? {
  if token.kind is :number { token.text.to_int() } else { number_run_into(token.text) }
}
