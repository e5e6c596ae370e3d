// Reads the wordings that name every claim before their own, such as "any preceding claim".
part of citations

// `own_number` is that of the claim that the wording is in. It opens with "any", "one" or both,
// which take `opening_size` bytes with the space after them.
data Preceding { own_number: Int, opening_size: Size }

// Returns the position after such a wording, if one starts here.
fn preceding_end(tokens: [Token], at: Size) -> Size? {
  claim (result is not none)
    == if opens_with_both(tokens, at) {
      rules.says_preceding(tokens, at + 1)
    } else {
      rules.says_preceding(tokens, at) and not opens_with_both(tokens, at - 1)
    }

  if word_at(tokens, at) is not "any" | "one" { return none }
  size = match List.filled_by(6, i => word_at(tokens, at + i)) {
    ["any", "preceding", "claim", ..] => 3
    ["any", "of", "the", "preceding", "claims", ..] => 5
    ["any", "one", "of", "the", "preceding", "claims"] => 6
    ["one", "of", "the", "preceding", "claims", ..] if not opens_with_both(tokens, at - 1) => 5
    else => return none
  }

  // In "any of the preceding claims 2 to 3", the numbers name the parents.
  end = at + size
  if tokens.get(end)?.kind is :number or quantities.is_number_word(word_at(tokens, end)) {
    return none
  }

  end
}

fn opens_with_both(tokens: [Token], at: Int) -> Bool {
  word_at(tokens, at) == "any" and word_at(tokens, at + 1) == "one"
}

fn read_preceding(tokens: [Token], at: Size, own_number: Int) -> Citation? {
  end = try preceding_end(tokens, at)
  span = Span { start: tokens[at].span.start, end: tokens[end - 1].span.end }
  rest = tokens[at + if opens_with_both(tokens, at) { 2 } else { 1 }]
  Citation {
    span,
    cited: [],
    doubts: doubts_after_wording(tokens[end..]),
    preceding: Preceding { own_number, opening_size: rest.span.start - span.start },
  }
}

fn numbers_before(number: Int) -> List<Int> {
  var numbers = List<Int>()
  for earlier in 1..number { numbers.push(earlier) }
  numbers
}
