// Finds the words outside brackets that may name a part, as in "the swivel pad" and "two pins".
import unicode
import ./citations
import ./dashes
import ./linking
import ./parts { Mention }
import ./quantities
import ./rules
import ./tokens { Span, Token, is_decimal, word_at }

// Positions among a claim's tokens. `lead` is the article or the count that the phrase follows, and
// the phrase is empty if it ends where it starts.
data Phrase { lead: Size, start: Size, end: Size }

// A "the" or "said" that leads to nothing that was checked. `quoted` runs on to its phrase's end.
pub data Unmarked { article: Span, quoted: Span }

pub fn find_unmarked(tokens: [Token], mentions: [Mention]) -> List<Unmarked> {
  // No "the" or "said" is passed over without a reason.
  claim every at, token in tokens {
    if rules.is_definite(token) {
      (any each in result { each.article == token.span })
        or rules.leads_to_claim(tokens, at)
        or (any mention in mentions { mention.role is :unclear })
        or any mark in at + 1..tokens.size {
          tokens[mark].kind is :mark and quantities.quantity_start(tokens[..mark]) == at + 1
        }
    }
  }

  var found = List<Unmarked>()
  for at, token in tokens {
    if word_at(tokens, at) is not "the" | "said" { continue }
    phrase = phrase_after(tokens, at)
    if tokens.get(phrase.start)?.kind is :mark or is_excused(phrase, tokens, mentions) { continue }
    quoted = Span { start: token.span.start, end: tokens[phrase.end - 1].span.end }
    found.push(Unmarked { article: token.span, quoted })
  }

  found
}

// The words that a mark would go around. `ends` is where each word that it could take in ends, and
// a size goes with the first of them.
pub type Offer { start: Size, ends: List<Size>, word_count: Size }

pub fn Offer.span(self) -> Span { Span { start: @start, end: @ends[@word_count - 1] } }

pub fn Offer.drop_word(edit self) {
  if @word_count > 1 { @word_count -= 1 }
}

pub fn Offer.add_word(edit self) {
  if @word_count < @ends.size { @word_count += 1 }
}

// Returns the first phrase that's worth marking, of those that start at this offset or after it.
pub fn first_offer(tokens: [Token], mentions: [Mention], offset: Size) -> Offer? {
  for lead in 0..tokens.size {
    word = word_at(tokens, lead)
    if not parts.is_article(word) and not quantities.is_number_word(word) { continue }
    phrase = phrase_after(tokens, lead)
    if phrase.start == phrase.end { continue }
    sized = with_size(phrase, tokens)
    if tokens[sized.start].span.start < offset { continue }
    if not is_excused(sized, tokens, mentions) { return offer_of(sized, tokens) }
  }

  none
}

// The digits of "a 1/4 inch bolt" read as a count, but they tell that bolt from others.
fn with_size(phrase: Phrase, tokens: [Token]) -> Phrase {
  start = quantities.size_start(tokens[..phrase.start])
  Phrase { ..phrase, start, end: phrase_end(tokens, shortest_name_end(tokens, start)) }
}

// Returns the position after the least that a mark at `start` can take in: all of any size, and one
// word if the phrase has any.
fn shortest_name_end(tokens: [Token], start: Size) -> Size {
  var at = start
  while tokens[at].kind is :number or is_decimal(tokens, at) {
    if quantities.size_goes_on(tokens, at) {
      at += 2
    } else if phrase_word_end(tokens, at + 1) is not none {
      at += 1
    } else {
      break
    }
  }

  word_end(tokens, at) else panic("a phrase that isn't empty has a word here")
}

fn offer_of(phrase: Phrase, tokens: [Token]) -> Offer {
  var end = shortest_name_end(tokens, phrase.start), word_count = 1
  var ends: List<Size> = [tokens[end - 1].span.end]
  while word_end(tokens, end) is some(next) {
    end = next
    ends.push(tokens[end - 1].span.end)
    if end <= phrase.end { word_count += 1 }
  }

  Offer { start: tokens[phrase.start].span.start, ends, word_count }
}

// "The preceding claim" names no part, and "the upper [jaw]" has a gap of its own.
fn is_excused(phrase: Phrase, tokens: [Token], mentions: [Mention]) -> Bool {
  noun = phrase.lead + if word_at(tokens, phrase.lead + 1) == "preceding" { 2 } else { 1 }
  if word_at(tokens, phrase.lead) == "the" and word_at(tokens, noun) is "claim" | "claims" {
    return true
  }

  tokens.get(phrase.end) is some(next)
    and next.kind is :mark
    and mentions.any(mention => mention.span == next.span and mention.role is :unclear)
}

fn phrase_after(tokens: [Token], lead: Size) -> Phrase {
  start = phrase_start(tokens, lead)
  Phrase { lead, start, end: phrase_end(tokens, start) }
}

fn phrase_end(tokens: [Token], start: Size) -> Size {
  var end = start
  while phrase_word_end(tokens, end) is some(next) { end = next }
  end
}

// Returns the position after the word that starts here, unless a phrase stops before it.
fn phrase_word_end(tokens: [Token], start: Size) -> Size? {
  end = try word_end(tokens, start)
  if end == start + 1 and stops_phrase(tokens, start) { none } else { end }
}

// A quantity grows by at most this many tokens at a time, as "set of" does by "at least one".
const longest_step = 3

// Returns where a mark would go, which is after any quantity that follows or includes the lead.
fn phrase_start(tokens: [Token], lead: Size) -> Size {
  require lead < tokens.size
  claim lead < result <= tokens.size
  claim if rules.is_definite(tokens[lead]) {
    quantities.quantity_start(tokens[..result]) == lead + 1
  }

  follows_article = parts.is_article(word_at(tokens, lead))
  var start = lead + 1
  for end in lead + 2..tokens.size + 1 {
    if end > start + longest_step or tokens[end - 1].kind is :mark { break }
    quantity = quantities.quantity_start(tokens[..end])
    if quantity == lead + 1 and follows_article { start = end }
    if quantity <= lead and not follows_article { start = end }
  }

  start
}

fn stops_phrase(tokens: [Token], at: Size) -> Bool {
  word = word_at(tokens, at)
  parts.is_article(word) or word is "of" | "and" | "or" or linking.ends_phrase(tokens, at)
}

// Returns the position after the word or number that starts here, or none at punctuation, a bracket
// or a citation. A pasted word can be several tokens, and a bracket mustn't come between them.
fn word_end(tokens: [Token], start: Size) -> Size? {
  if not is_plain_word(tokens, start) { return none }
  var end = start + 1
  while touches_previous(tokens, end) and continues_pasted_word(tokens, end) { end += 1 }
  end
}

fn is_plain_word(tokens: [Token], at: Size) -> Bool {
  tokens.get(at)?.kind is :word | :number and not citations.starts_citation(tokens, at)
}

fn touches_previous(tokens: [Token], at: Size) -> Bool {
  tokens.get(at)?.span.start == tokens[at - 1].span.end
}

// An accent, an invisible character and a word processor's hyphen are each a token of their own.
fn continues_pasted_word(tokens: [Token], at: Size) -> Bool {
  if tokens[at].kind is not :symbol { return is_plain_word(tokens, at) }
  if tokens[at].text.chars.any(dashes.is_printed_hyphen) {
    return touches_previous(tokens, at + 1) and is_plain_word(tokens, at + 1)
  }

  not tokens[at].text.chars.any(char => unicode.is_punctuation_or_symbol(char))
}
