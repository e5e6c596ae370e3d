// Reads the numbers that run on from a citation, and makes the best guess at which are parents. A
// run can end in a quantity, as in "of claim 1, 2 to 5 mm thick", or in a list's label, as in "of
// claim 4 and 2) a [wrench]".
part of citations

// What a run follows: "claim", "claims", or a wording such as "any preceding claim".
type Lead = singular | plural | wording

// Numbers that are joined one to the next, whatever they mean. `after` is all that follows them.
type Run { numbers: List<Cited>, is_plural: Bool, after: [Token] }

// Reads the run that these tokens start with, which may be empty. Returns none if it has a number
// that's too large to read.
fn read_run(tokens: [Token], lead: Lead, is_in_parens: Bool = false) -> Run? {
  claim if result is some(run) { are_written(run.numbers, tokens) }

  var numbers = List<Cited>(), end = 0
  loop {
    // A wording names claims by itself, so even the first number after it needs a joiner.
    follows_claim = numbers.is_empty() and lead is not :wording
    (joiner, size) = if follows_claim {
      (Joiner.alternative, 0)
    } else {
      leading_joiner(tokens[end..]) else break
    }

    repeats_claim = joiner is :range and word_at(tokens, end + size) is "claim" | "claims"
    at = end + size + if repeats_claim { 1 } else { 0 }
    token = tokens.get(at) else break
    if token.kind is not :number { break }
    numbers.push(Cited {
      number: try token.text.to_int(),
      joiner,
      is_named: follows_claim or repeats_claim,
      ends_like_label: closes_label(tokens[at + 1..], is_in_parens),
      span: token.span,
    })

    end = at + 1
  }

  Run { numbers, is_plural: lead is :plural, after: tokens[end..] }
}

// Returns the joiner that these tokens start with, and how many tokens it takes.
fn leading_joiner(tokens: [Token]) -> (Joiner, Size)? {
  match tokens.first_items(4).map(token => if token.kind is :mark { "" } else { token.text[..] }) {
    [",", "and", "/", "or"] => (:alternative, 4)
    ["and", "/", "or", ..] => (:alternative, 3)
    [",", "or", ..] => (:alternative, 2)
    [",", "and" | "&", ..] => (:addition, 2)
    ["or", ..] => (:alternative, 1)
    ["/", ..] => (:slash, 1)
    ["and" | "&", ..] => (:addition, 1)
    [",", ..] => (:comma, 1)
    else => (:range, try quantities.range_link_size(tokens))
  }
}

// Returns the numbers that come before any label or quantity.
fn Run.parents(self) -> [Cited] {
  if @label() is none { @before_quantity() } else { @numbers[..@numbers.size - 1] }
}

// Returns the last number, if it's taken for a list's label.
fn Run.label(self) -> Int? {
  last = try @numbers.last()
  if last.ends_like_label and not last.is_named { last.number } else { none }
}

// Whether the number before these tokens could label an item of a list, as in "2) a" and "2. a".
fn closes_label(after: [Token], is_in_parens: Bool) -> Bool {
  match symbol_at(after, 0) {
    ")" => not is_in_parens
    "." => after.any(token => token.kind is :word | :number | :mark)
    else => false
  }
}

// Returns the numbers that come before the likeliest start of a quantity, or else all of them.
fn Run.before_quantity(self) -> [Cited] {
  last = @numbers.last() else return @numbers
  sequel = sequel_of(@after)
  if @numbers.find_last_where(each => each.is_named or each.joiner is not :range | :slash)
      is some(first) {
    match (@numbers[first].joiner, sequel) {
      (:comma, :counted) => return @numbers[..first]
      (:addition, :counted) | (:comma, :countable) if @can_end_before(first) =>
        return @numbers[..first]
      else => {}
    }
  }

  // As in "tightening the clamp of claim 1 to 20 Nm".
  is_limit = sequel is :counted and last.joiner is :range and not last.is_named
  end = @numbers.size - 1
  if is_limit and @can_end_before(end) { @numbers[..end] } else { @numbers }
}

// Whether a citation could end before the number at this position. "Claims 1, 2" couldn't end.
fn Run.can_end_before(self, at: Size) -> Bool {
  not @is_plural or @numbers[..at].count(each => each.joiner is not :comma) >= 2
}

// Whether the number before these tokens is a quantity: surely, probably, perhaps, or not.
type Sequel = counted | countable | unknown | uncounted

fn sequel_of(after: [Token]) -> Sequel {
  next = after.first() else return :uncounted
  match next.kind {
    :mark => if parts.has_plus(next.text) { :countable } else { :counted }
    _ if quantities.is_unit(next.text) => :counted
    :number => :countable
    :word if linking.can_be_counted(next.text, word_at(after, 1)) => :countable
    :symbol if next.text is not "," | "." | ";" | ":" | ")" => :unknown
    else => :uncounted
  }
}
