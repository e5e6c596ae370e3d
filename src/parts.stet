// Finds the parts that a claim marks, as in "a [fixed jaw]" and "the [jaw]".
import unicode
import ./dashes
import ./linking
import ./quantities { is_count, quantity_start }
import ./tokens { Span, Token, word_at }

// The words of a part's name, folded so that case and spacing don't count.
pub type Name = List<Text>

// A mark is `unclear` if the words before it don't say whether the part is new. Guessing that it is
// would hide the very gap that the user is looking for. Words that are `set_aside` name no part.
pub type Role = introduction | reference | unclear | set_aside

// `label` is the name as the user wrote it, and `span` includes the brackets.
pub data Mention { role: Role, name: Name, label: Text, span: Span }

// Returns what's between its brackets in the claim's `text`, with its spacing and without its sign.
pub fn Mention.without_brackets(self, text: Str) -> Str {
  without_sign(text[@span.start + 1..@span.end - 1])
}

pub fn name_of(label: Str) -> Name {
  unicode.words(as_typed(label)).map(word => unicode.name_key(word))
}

// Undoes what a word processor does to a name without changing how it looks.
fn as_typed(label: Str) -> Text {
  var typed = ""
  for char in label.chars {
    match char {
      _ if dashes.is_printed_hyphen(char) => typed.add("-")
      '\u{2019}' => typed.add("'")
      else => if not unicode.is_default_ignorable(char) { typed.push_char(char) }
    }
  }

  typed
}

// "The jaw" can mean a jaw or a fixed jaw, but "the fixed jaw" can't mean just any jaw. A
// single word also fits after a hyphen, so "the bolt" can mean a T-bolt, but "the return valve"
// can't mean a non-return valve.
pub fn fits(reference: [Text], part: [Text]) -> Bool {
  claim result
    == ((any start in 0..=part.size { part[start..] == reference })
      or (reference is [only] and part.last() is some(ending) and any at in 0..ending.size {
        ending.bytes[at] == '-' and ending.bytes[at + 1..] == only.bytes
      }))

  if reference is [word] and part.last() is some(last) and last.size > word.size {
    return last[last.size - word.size - 1] == '-' and last.ends_with(word)
  }

  reference.size <= part.size and part[part.size - reference.size..] == reference
}

pub fn find_mentions(tokens: [Token]) -> List<Mention> {
  // A name in brackets straight after "the" is always judged, unless a minus sets it aside.
  claim every at, token in tokens {
    if token.kind is :mark
        and not label_of(token.text).is_empty()
        and word_at(tokens, at - 1) is "the" | "said" | "each" {
      any mention in result {
        mention.span == token.span
          and mention.role == if token.text.starts_with("-") { :set_aside } else { :reference }
      }
    }
  }

  // So is one after "the" and a quantity.
  claim every at, token in tokens {
    if token.kind is :mark
        and not is_nameless(token)
        and word_at(tokens, quantity_start(tokens[..at]) - 1) is "the" | "said" {
      any mention in result {
        mention.span == token.span and mention.role is :reference | :set_aside
      }
    }
  }

  var mentions = List<Mention>()
  for at, token in tokens {
    if token.kind is not :mark { continue }
    label = label_of(token.text)
    if label.is_empty() { continue }
    role = role_of(token.text, tokens[..at])
    mentions.push(Mention { role, name: name_of(label), label, span: token.span })
  }

  mentions
}

fn label_of(marked: Str) -> Text {
  unicode.words(without_sign(marked)).filter(word => not as_typed(word).is_empty()).join(" ")
}

// Returns the brackets that have no partner, or no name between them.
pub fn find_broken_marks(tokens: [Token]) -> List<Span> {
  tokens
    .filter(token => token.kind is :stray_bracket or (token.kind is :mark and is_nameless(token)))
    .map(token => token.span)
}

pub fn is_nameless(mark: Token) -> Bool { label_of(mark.text).is_empty() }

// A plus introduces a part that takes no article, as in "packed with [+grease]".
pub fn has_plus(marked: Str) -> Bool { marked.starts_with("+") }

// A minus sets words aside, as in "the [-steps] of".
pub fn has_minus(marked: Str) -> Bool { marked.starts_with("-") }

fn without_sign(marked: Str) -> Str {
  if has_plus(marked) or has_minus(marked) { marked[1..] } else { marked }
}

// Returns what to put in brackets to name a part. A plus protects a sign of the name's own.
fn with_sign(label: Str) -> Text {
  claim without_sign(result) == label and not has_minus(result)

  if has_plus(label) or has_minus(label) { "+{label}" } else { label }
}

// Returns a mark for the part that a claim is about, if it starts with one.
pub fn subject(text: Str, mentions: [Mention]) -> Text? {
  first = try mentions.first()
  words_before =
    unicode.words(text[..first.span.start]).count(word => word.chars.any(tokens.is_alphanumeric))
  if words_before > 1 or first.role is :set_aside { none } else { "[{with_sign(first.label)}]" }
}

table article_role(word: Str) -> Role? {
  "a" or "an" or "another"  => :introduction
  "the" or "said" or "each" => :reference
  else                      => none
}

pub fn is_article(word: Str) -> Bool { article_role(word) is not none }

// A plus never hides a reference, as it would if "[+grease]" were copied to after "the".
fn role_of(marked: Str, before: [Token]) -> Role {
  claim (result is :set_aside) == marked.starts_with("-")
  claim if word_at(before, before.size - 1) is "the" | "said" | "each" {
    result is :reference | :set_aside
  }

  claim if word_at(before, quantity_start(before) - 1) is "the" | "said" {
    result is :reference | :set_aside
  }

  if has_minus(marked) { return :set_aside }
  role = role_after(before)
  if has_plus(marked) and role is not :reference { :introduction } else { role }
}

// Returns the role of a mark that comes straight after these tokens.
fn role_after(before: [Token]) -> Role {
  quantity = quantity_start(before)
  has_count = any at in quantity..before.size { is_count(before, at) }
  article = article_role(word_at(before, quantity - 1))
  if article is :reference { return :reference }
  if article is none and not has_count { return :unclear }

  // "The other two [pins]", "the M6 x 20 [screw]" and "the grade A [bolt]" only look like
  // introductions.
  follows_the = if article is none {
    is_in_definite_phrase(before[..quantity])
  } else {
    may_be_letter(before[..quantity - 1])
  }

  if follows_the { :unclear } else { :introduction }
}

// Whether an "a" after these tokens may be a letter that describes a part that's called "the".
fn may_be_letter(before: [Token]) -> Bool {
  last = before.size - 1
  (word_at(before, last - 1) is "the" | "said" and before[last].kind is not :mark)
    or (lettered_words.has(word_at(before, last)) and is_in_definite_phrase(before))
}

const lettered_words: List<Text> = [
  "class", "form", "grade", "model", "series", "size", "style", "type",
]

// Whether these tokens have a word such as "the" whose phrase isn't known to have ended.
fn is_in_definite_phrase(before: [Token]) -> Bool {
  // A list goes on to its next item in "the base, and two", but not in "the one, two or three".
  last = before.find_last_where(token => token.text is not "," | "and" | "or") else return false
  if last < before.size - 1 and not is_count(before, last) { return false }
  for at in reverse 0..=last {
    if linking.is_definite_word(word_at(before, at)) { return true }
    if ends_definite_phrase(before, at) { return false }
  }

  false
}

// The "between" of "the between 2 and 4 [pins]" is part of the count, so it ends nothing here.
fn ends_definite_phrase(before: [Token], at: Size) -> Bool {
  if before[at].kind is :mark or before[at].text is ";" | ":" { return true }
  linking.ends_phrase(before, at)
    and not (before[at].text == "between" and is_count(before, at + 1))
}
