// Splits a claim's text into words, numbers, punctuation and the part names in square brackets.
import unicode

// A range of bytes in a claim's text.
pub data Span { start: Size, end: Size } where start <= end

pub fn Span.of(self, text: Str) -> Str { text[@start..@end] }

pub type Kind = word | number | symbol | mark | stray_bracket

// `text` is in lower case. For a mark, it's what is between the brackets, as it was typed.
pub data Token { kind: Kind, text: Text, span: Span }

pub fn split(text: Str) -> List<Token> {
  var tokens = List<Token>(), start = 0
  while text[start..].chars.first() is some(first) {
    if first.is_space() {
      start += first.utf8_size()
      continue
    }

    (kind, size) = first_token(text[start..], first)
    span = Span { start, end: start + size }
    written = span.of(text)
    tokens.push(Token {
      kind,
      text: if kind is :mark { Text(written[1..size - 1]) } else { unicode.lower(written) },
      span,
    })

    start = span.end
  }

  tokens
}

// Returns the kind and the size of the token that starts `rest`, whose first character is `first`.
fn first_token(rest: Str, first: Char) -> (Kind, Size) {
  if first == '[' and rest[1..].find_in(brackets) is some(inner) and rest[inner + 1] == ']' {
    return (:mark, inner + 2)
  }

  if first is '[' | ']' { return (:stray_bracket, 1) }
  if not is_alphanumeric(first) { return (:symbol, first.utf8_size()) }
  size = word_size(rest)
  (if rest[..size].bytes.all(byte => byte.is_digit()) { :number } else { :word }, size)
}

const brackets = ascii_set("[]")

pub fn is_alphanumeric(char: Char) -> Bool { char.is_digit() or unicode.is_letter(char) }

fn word_size(rest: Str) -> Size {
  var size = 0
  loop {
    (run, after) = unicode.split_prefix_where(rest[size..], is_alphanumeric)
    size += run.size
    if not is_joined_to_more(run, after) { return size }
    size += 1
  }
}

// "Type-a", "3-jaw" and "2.5" are each one word, but "1-3" is two numbers and a dash.
fn is_joined_to_more(run: Str, after: Str) -> Bool {
  joiner = after.get(0) else return false
  if joiner is not '-' | '.' { return false }
  next = after[1..].chars.first() else return false
  is_between_digits = run[run.size - 1].is_digit() and next.is_digit()
  if joiner == '.' { is_between_digits } else { is_alphanumeric(next) and not is_between_digits }
}

// Returns the text of the token at this position if it's a word, or else "".
pub fn word_at(tokens: [Token], at: Int) -> Str {
  if tokens.get(at) is some(token) and token.kind is :word { token.text } else { "" }
}

// The same for a symbol.
pub fn symbol_at(tokens: [Token], at: Int) -> Str {
  if tokens.get(at) is some(token) and token.kind is :symbol { token.text } else { "" }
}

// Whether the word at this position is a number such as "2.5".
pub fn is_decimal(tokens: [Token], at: Int) -> Bool {
  word = word_at(tokens, at)
  not word.is_empty() and word.bytes.all(byte => byte.is_digit() or byte == '.')
}
