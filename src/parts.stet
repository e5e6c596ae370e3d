// Finds the parts that a claim marks, as in "a [fixed jaw]" and "the [jaw]".
import unicode
import ./tokens { Span, Token, word_at }

// The words of a part's name, folded so that case and spacing don't count.
pub type Name = List<Text>

// A mark is `unclear` if the words before it don't say whether the part is new. Guessing that it is
// would hide the very gap that the user is looking for.
pub type Role = introduction | reference | unclear

// `label` is the name as the user wrote it, and `span` includes the brackets.
pub data Mention { role: Role, name: Name, label: Text, span: Span }

pub fn name_of(label: Str) -> Name { unicode.words(label).map(word => unicode.name_key(word)) }

// "The jaw" can mean a jaw or a fixed jaw, but "the fixed jaw" can't mean just any jaw.
pub fn fits(reference: [Text], part: [Text]) -> Bool {
  claim result == any start in 0..=part.size { part[start..] == reference }

  reference.size <= part.size and part[part.size - reference.size..] == reference
}

pub fn find_mentions(tokens: [Token]) -> List<Mention> {
  var mentions = List<Mention>()
  for at, token in tokens {
    if token.kind is not :mark { continue }
    label = unicode.words(without_plus(token.text)).join(" ")
    if label.is_empty() { continue }
    role = if has_plus(token.text) { Role.introduction } else { role_after(tokens[..at]) }
    mentions.push(Mention { role, name: name_of(label), label, span: token.span })
  }

  mentions
}

// Returns the brackets that have no partner, or no name between them.
pub fn find_broken_marks(tokens: [Token]) -> List<Span> {
  tokens
    .filter(token => token.kind is :stray_bracket or (token.kind is :mark and is_nameless(token)))
    .map(token => token.span)
}

fn is_nameless(mark: Token) -> Bool { unicode.trim(without_plus(mark.text)).is_empty() }

// A plus introduces a part that takes no article, as in "packed with [+grease]".
fn has_plus(marked: Str) -> Bool { marked.starts_with("+") }

fn without_plus(marked: Str) -> Str { marked.trim_prefix("+") }

table article_role(word: Str) -> Role? {
  "a" or "an" or "another"  => :introduction
  "the" or "said" or "each" => :reference
  else                      => none
}

const number_words: List<Text> = [
  "one", "two", "three", "four", "five", "six", "seven", "eight", "nine", "ten", "eleven", "twelve",
]

const group_words: List<Text> = ["plurality", "pair", "set", "series"]

// Returns the role of a mark that comes straight after these tokens.
fn role_after(before: [Token]) -> Role {
  group_size = if ends_with_group(before) { 2 } else { 0 }
  rest = before[..before.size - group_size]
  count_size = count_phrase_size(rest)
  last = rest.size - count_size - 1
  article = article_role(word_at(rest, last))
  if article is :reference { return :reference }
  if article is none and count_size == 0 { return :unclear }

  // "The other two [pins]" and "the grade A [bolt]" only look like introductions.
  start = if article is none { last + 1 } else { last }
  follows_the = word_at(rest, start - 2) is "the" | "said" and word_at(rest, start - 1) != ""
  if follows_the { :unclear } else { :introduction }
}

fn ends_with_group(before: [Token]) -> Bool {
  word_at(before, before.size - 1) == "of" and group_words.has(word_at(before, before.size - 2))
}

// Returns how many of the last tokens are a count, such as "two", "at least one" or "one or more".
fn count_phrase_size(before: [Token]) -> Size {
  if ends_with_words(before, "or", "more") and is_count(before, before.size - 3) { return 3 }
  if not is_count(before, before.size - 1) { return 0 }
  if ends_with_words(before[..before.size - 1], "at", "least") { 3 } else { 1 }
}

fn ends_with_words(before: [Token], first: Str, second: Str) -> Bool {
  word_at(before, before.size - 2) == first and word_at(before, before.size - 1) == second
}

fn is_count(tokens: [Token], at: Int) -> Bool {
  tokens.get(at)?.kind is :number or number_words.has(word_at(tokens, at))
}
