// Notices when one citation is joined to the next as something other than an alternative, as in "a
// clamp of claim 1 and a vise of claim 3" and "claims 1 to 3 except claim 2".
part of citations

// Returns where a claim first combines or limits its parents, which is the later of two citations.
// `count` is the size of the draft.
pub fn first_combination(citations: [Citation], tokens: [Token], count: Size) -> Span? {
  spec cited = citations.filter(citation => not citation.is_unnumbered())
  claim (result is none)
    == every at in 1..cited.size { are_alternatives(cited[at - 1], cited[at], tokens, count) }

  claim if result is some(span) {
    any at in 1..cited.size {
      span == cited[at].span
        and not are_alternatives(cited[at - 1], cited[at], tokens, count)
        and every earlier in 1..at {
          are_alternatives(cited[earlier - 1], cited[earlier], tokens, count)
        }
    }
  }

  numbered = citations.filter(citation => not citation.is_unnumbered())
  for at in 1..numbered.size {
    if not are_alternatives(numbered[at - 1], numbered[at], tokens, count) {
      return numbered[at].span
    }
  }

  none
}

// Whether checking these two citations as alternatives is true to what was written.
fn are_alternatives(first: Citation, second: Citation, tokens: [Token], count: Size) -> Bool {
  start = tokens.partition_point(token => token.span.start < first.span.end)
  end = tokens.partition_point(token => token.span.start < second.span.start)
  offers_choice(tokens[start..end]) or first.numbers(count) == second.numbers(count)
}

// A number or a marked part counts as a word here, and is never "and" or "or".
fn offers_choice(between: [Token]) -> Bool {
  // A marked part, as in "and a [vise] of", never passes without an "or".
  claim if result and between.any(token => token.kind is :mark) {
    between.any(token => token.kind is :word and token.text == "or")
  }

  words = between.filter(token => token.kind is not :symbol | :stray_bracket)
  word_at(words, 0) == "or" or words.all(word => word.kind is :word and word.text is "and" | "or")
}
