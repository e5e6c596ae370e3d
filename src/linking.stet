// The small words around parts and numbers. Three lists overlap here, but each answers a question
// of its own, so a word that belongs in one needn't belong in another:
// - `linking_words`: does it end a part's phrase? "On" does, and "adapted" doesn't.
// - `can_be_counted`: could the number before it be a quantity? It could before "on", as in "claim
//   1, 2 on each side", but not before "adapted to".
// - `joining_words`: can it come between a citation and one more parent? "Or" can, which is no
//   linking word, and so can "to", which is one.
import ./quantities
import ./tokens { Token, word_at }

// Whether the word here is a linking word that ends a phrase. Straight after a count or a word such
// as "the" it doesn't, as in "the 2 by 4" and "the through hole".
pub fn ends_phrase(tokens: [Token], at: Size) -> Bool {
  linking_words.has(word_at(tokens, at))
    and not quantities.is_count(tokens, at - 1)
    and not is_definite_word(word_at(tokens, at - 1))
}

// Words that come between one part's phrase and the next. One that's missing here costs a needless
// gap, but one that can also describe a part would hide a real one.
const linking_words: List<Text> = [
  "a", "an", "another", "each", "claim", "claims", "wherein", "where", "whereby", "which", "that",
  "when", "is", "are", "be", "being", "has", "have", "having", "comprise", "comprises",
  "comprising", "include", "includes", "including", "consist", "consists", "consisting", "define",
  "defines", "defining", "against", "along", "around", "at", "between", "by", "for", "from", "in",
  "into", "on", "onto", "through", "to", "via", "with", "within",
]

pub fn is_definite_word(word: Str) -> Bool { definite_words.has(word) }

const definite_words: List<Text> = ["the", "said", "these", "those", "this", "its", "their"]

// `word` follows a number, and `next` follows that word.
pub table can_be_counted(word: Str, next: Str) -> Bool {
  "or"                                    | "more" or "fewer" or "less" => true
  "or" or "and" or "with"                 | _                           => false
  "wherein" or "where" or "whereby" or "which" | _                      => false
  "comprising" or "having" or "including" | _                           => false
  "characterized" or "characterised"      | _                           => false
  "further"                               | "comprising" or "having" or "including" or "the" => false
  "adapted" or "arranged" or "configured" | "to" or "for"               => false
  "when"                                  | _                           => false
  "in"                                    | "which"                     => false
  _                                       | _                           => true
}

pub fn is_joining_word(word: Str) -> Bool { joining_words.has(word) }

const joining_words: List<Text> = [
  "or", "and", "to", "through", "thru", "up", "until", "of", "else", "also", "alternatively",
  "except",
]
