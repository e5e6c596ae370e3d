// What the rules in NOTES.md require of a claim's gaps and its inheritance. Most start from each
// claim's parents and marks, and list every chain, which the code never does. Rules 10 and 12 start
// from the claim's words. Only claims use these.
import ./chains { Outline, fitting, fitting_along, has_whole_chains, is_chain_to, parents_of }
import ./gaps { Gap, Part }
import ./parts { Mention, fits }
import ./quantities
import ./tokens { Span, Token }

pub spec fn mentions_of(claims: [Outline], number: Int) -> [Mention] {
  if 1 <= number <= claims.size { claims[number - 1].mentions } else { [] }
}

// The parts that fit `name`, of those that these mentions in claim `number` introduce. Every part
// fits the empty name.
pub spec fn parts_in(mentions: [Mention], number: Int, name: [Text]) -> [Part] {
  mentions
    .filter(mention => mention.role is :introduction and fits(name, mention.name))
    .map(mention => Part { label: mention.label, number })
}

pub spec fn parts_along(claims: [Outline], numbers: [Int], name: [Text]) -> [Part] {
  numbers.flat_map(number => parts_in(mentions_of(claims, number), number, name))
}

// How many parts the mention at this position in claim `number` could mean, along one chain.
pub spec fn meanings(claims: [Outline], number: Int, at: Int, chain: [Int]) -> Int {
  mentions = mentions_of(claims, number)
  mention = mentions.get(at) else return 0
  fitting_along(claims, chain, mention.name) + fitting(mentions[..at], mention.name)
}

// Rules 1 and 2: the reference at this position is flagged if, along any chain, it means no part or
// several.
pub spec fn flags_reference(claims: [Outline], number: Int, at: Int, found: [Gap]) -> Bool {
  mention = mentions_of(claims, number).get(at) else return true
  if mention.role is not :reference { return true }
  is_missing = any gap in found { gap.span == mention.span and gap.problem is :missing(_, _) }
  is_ambiguous = any gap in found {
    gap.span == mention.span and gap.problem is :ambiguous(_, _, _)
  }

  every chain: [Int] {
    if is_chain_to(claims, number, chain) {
      (is_missing or meanings(claims, number, at, chain) >= 1)
        and (is_ambiguous or meanings(claims, number, at, chain) <= 1)
    }
  }
}

// Either each reference has been judged, or the user is told that none has.
pub spec fn flags_references(claims: [Outline], number: Int, found: [Gap]) -> Bool {
  if has_whole_chains(claims, number) {
    every at in 0..mentions_of(claims, number).size { flags_reference(claims, number, at, found) }
  } else {
    any gap in found { gap.problem is :broken_chain }
  }
}

// Rule 5.
pub spec fn flags_forward_parents(claims: [Outline], number: Int, found: [Gap]) -> Bool {
  every parent in parents_of(claims, number) {
    if number < parent <= claims.size {
      any gap in found { gap.problem == :forward_parent(parent) }
    }
  }
}

// A mark that's neither judged nor counted as a part isn't passed in silence.
pub spec fn flags_unclear_marks(mentions: [Mention], found: [Gap]) -> Bool {
  every mention in mentions {
    if mention.role is :unclear {
      any gap in found { gap.span == mention.span and gap.problem is :unclear(_) }
    }
  }
}

// Rule 9. `place` is where the claim first combines or limits its parents, if it does.
pub spec fn flags_combination(place: Span?, found: [Gap]) -> Bool {
  (place is none or any gap in found { gap.problem is :combined_parents })
    and every gap in found { gap.problem is not :combined_parents or place == gap.span }
}

// Rule 10: each "the" and "said" is the article of a mark that's judged or set aside, or leads to a
// citation.
pub spec fn leaves_nothing_unchecked(tokens: [Token], mentions: [Mention]) -> Bool {
  every at, token in tokens {
    if is_definite(token) {
      leads_to_claim(tokens, at) or any mark in at + 1..tokens.size {
        is_article_of(tokens, at, mark) and any mention in mentions {
          mention.span == tokens[mark].span and mention.role is :reference | :set_aside
        }
      }
    }
  }
}

pub spec fn is_definite(token: Token) -> Bool {
  token.kind is :word and token.text is "the" | "said"
}

// Whether the token at `mark` is the first mark after `at`, with no other article before it.
pub spec fn is_article_of(tokens: [Token], at: Int, mark: Int) -> Bool {
  0 <= at < mark < tokens.size
    and tokens[mark].kind is :mark
    and every between in at + 1..mark { not is_mark_or_article(tokens[between]) }
}

pub spec fn is_mark_or_article(token: Token) -> Bool {
  token.kind is :mark
    or (token.kind is :word and token.text is "a" | "an" | "another" | "the" | "said" | "each")
}

pub spec fn leads_to_claim(tokens: [Token], at: Int) -> Bool {
  noun = at + if is_word(tokens, at + 1, "preceding") { 2 } else { 1 }
  is_word(tokens, at, "the") and (is_word(tokens, noun, "claim") or is_word(tokens, noun, "claims"))
}

// Rule 12: whether a wording that names every earlier claim starts at this position.
pub spec fn says_preceding(tokens: [Token], at: Int) -> Bool {
  is_singular = is_word(tokens, at, "any")
    and is_word(tokens, at + 1, "preceding")
    and is_word(tokens, at + 2, "claim")
  is_plural = (is_word(tokens, at, "any") or is_word(tokens, at, "one"))
    and is_word(tokens, at + 1, "of")
    and is_word(tokens, at + 2, "the")
    and is_word(tokens, at + 3, "preceding")
    and is_word(tokens, at + 4, "claims")
  (is_singular and not is_number(tokens, at + 3)) or (is_plural and not is_number(tokens, at + 5))
}

spec fn is_number(tokens: [Token], at: Int) -> Bool {
  tokens.get(at) is some(token)
    and (token.kind is :number or (token.kind is :word and quantities.is_number_word(token.text)))
}

spec fn is_word(tokens: [Token], at: Int, word: Str) -> Bool {
  tokens.get(at) is some(token) and token.kind is :word and token.text == word
}

// Rule 3: what a gap says about chains and parents is so.
pub spec fn is_real(claims: [Outline], number: Int, gap: Gap) -> Bool {
  match gap.problem {
    :missing(_, _) | :ambiguous(_, _, _) => any at in 0..mentions_of(claims, number).size {
      is_real_at(claims, number, at, gap)
    }
    :forward_parent(parent) =>
      parents_of(claims, number).has(parent) and number < parent <= claims.size
    :broken_chain => not has_whole_chains(claims, number)
    else => true
  }
}

// Whether this gap is on the reference at that position, and is true along the chain that it shows.
pub spec fn is_real_at(claims: [Outline], number: Int, at: Int, gap: Gap) -> Bool {
  mentions = mentions_of(claims, number)
  mention = mentions.get(at) else return false
  (:missing(label, shown) | :ambiguous(label, shown, _)) = gap.problem else return false
  if mention.role is not :reference or gap.span != mention.span or label != mention.label {
    return false
  }

  if shown.last() != number { return false }
  chain = shown[..shown.size - 1]
  is_chain_to(claims, number, chain)
    and if gap.problem is :ambiguous(_, _, candidates) {
      meanings(claims, number, at, chain) >= 2
        and candidates
          == parts_along(claims, chain, mention.name)
            + parts_in(mentions[..at], number, mention.name)
    } else {
      meanings(claims, number, at, chain) == 0
    }
}

pub spec fn are_right(claims: [Outline], number: Int, found: [Gap]) -> Bool {
  flags_references(claims, number, found)
    and flags_forward_parents(claims, number, found)
    and flags_unclear_marks(mentions_of(claims, number), found)
    and every gap in found { is_real(claims, number, gap) }
}
