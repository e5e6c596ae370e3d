// Reads on from a citation's last parent, for numbers that may be more parents, as in "claim 2 or
// preferably 4" and "claims 1; 2; 4".
part of citations

// Returns the `nearest` numbers in doubt and then the later ones, each once. `after` is all that
// follows the last parent.
fn with_later_doubts(nearest: [Int], after: [Token]) -> List<Int> {
  var later = List<(Size, Int)>(), is_joined = not nearest.is_empty()
  for at, token in after {
    if token.kind is :mark or units.has(token.text) {
      start = amount_start(after[..at])
      later.truncate(later.partition_point(((position, _)) => position < start))
    }

    if ends_stretch(after, at) { break }
    if split_at_digits(word_at(after, at)).0 is "or" | "and" { is_joined = true }
    if is_joined and number_in(token) is some(number) { later.push((at, number)) }
  }

  Set.of(nearest + later.map(((_, number)) => number)).keys()
}

// The parent isn't in `after`, so it isn't taken for a count that the "with" of "claim 1 with"
// follows.
fn ends_stretch(after: [Token], at: Size) -> Bool {
  if after[at].kind is not :word { return after[at].kind is :mark | :stray_bracket }
  word = after[at].text
  parts.is_article(word)
    or starts_citation(after, at)
    or word == "about"
    or (word is not "to" | "through" and parts.ends_phrase(after[..at + 1], at))
}

fn number_in(token: Token) -> Int? {
  if token.kind is :number { token.text.to_int() } else { number_run_into(token.text) }
}

// Returns where the quantity that ends these tokens starts, or their size if there's none. Besides
// what can count parts, it can be a measurement such as "1 1/2" or "2 through 4.5".
fn amount_start(before: [Token]) -> Size {
  var start = before.size, end = before.size
  loop {
    first = if tokens.is_decimal(before, end - 1) {
      end - 1
    } else {
      parts.quantity_start(before[..end])
    }

    if first == end { return start }
    start = first
    end = link_start(before, start) else return start
  }
}

// Returns where the words start that would make one quantity of the number at `start` and one
// before it. A fraction needs none, and nor does "up to 4".
fn link_start(before: [Token], start: Size) -> Size? {
  for at in max(start - 2, 0)..=start {
    if leading_joiner(before[at..]) is some((:range, size)) and at + size >= start { return at }
  }

  if word_at(before, start - 1) == "or" { return start - 1 }
  if symbol_at(before, start + 1) == "/" { start } else { none }
}
