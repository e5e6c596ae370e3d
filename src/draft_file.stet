// A draft as plain text. Each claim starts a line with its number, and its other lines are
// indented.
import ./draft { Draft }

pub const indent = "    "

pub fn write(draft: Draft) -> Text {
  var claims = List<Text>()
  for at, text in draft.texts {
    claims.push("{at + 1}. {text.replace("\n", "\n{indent}")}\n")
  }

  claims.join("\n")
}

// Claims cite each other by number, so a file whose numbers are out of order can't be guessed at.
pub data WrongStart { line_number: Int, expected: Int }

WrongStart is Shown {
  fn text(self) -> LogLine { "line {@line_number} should start claim {@expected}" }
}

pub fn read(contents: Str) -> Draft {
  var texts = List<Text>()
  for at, line in contents.trim_prefix("\u{feff}")
      .replace("\r\n", "\n")
      .split_in(line_ends)
      .list() {
    if line.is_empty() or (texts.is_empty() and line.is_blank()) { continue }
    wrong_start = WrongStart { line_number: at + 1, expected: texts.size + 1 }
    if claim_start(line) is some((digits, text)) {
      if digits.to_int() != texts.size + 1 { fail wrong_start }
      texts.push(text)
    } else {
      edit last = texts.last() else fail wrong_start
      last.add("\n{line.trim_prefix(indent)}")
    }
  }

  Draft.of(texts)
}

const line_ends = ascii_set("\r\n")

// Returns the number and the text of a line such as "2. The clamp", but not of "2.5 mm thick".
fn claim_start(line: Str) -> (Str, Str)? {
  (digits, rest) = line.cut('.')
  text = try rest
  if digits.is_empty() or not digits.bytes.all(byte => byte.is_digit()) { return none }
  match text.chars.first() {
    some(first) if first.is_digit() => none
    some(first) if first.is_space() => (digits, text[first.utf8_size()..])
    else => (digits, text)
  }
}
