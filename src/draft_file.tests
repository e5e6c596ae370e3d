test "a draft is written as numbered paragraphs" {
  expect write(Draft.of(["A [clamp] with:\na [jaw].", "Of claim 1."]))
    == "1. A [clamp] with:\n    a [jaw].\n\n2. Of claim 1.\n"
}

test "a file from another editor can be read" {
  expect read("\u{feff} \r\n1. A [clamp]\r\n2.5 cm wide.\r\n\r\n\r\n2.\r3. Last").texts
    == ["A [clamp]\n2.5 cm wide.", "", "Last"]
  expect read("").texts == [""]
}

test "a file that isn't numbered in order is refused" {
  expect read("milk\neggs") fails WrongStart { line_number: 1, expected: 1 }
  expect read("1. A\n\n3. B") fails WrongStart { line_number: 3, expected: 2 }
}

table Piece | text: Str {
  newline   | "\n"
  space     | " "
  indented  | "    "
  numbered  | "2. "
  word      | "jaw"
  mark      | "\u{feff}"
}

test "text that looks like the file's own layout reads back" (claims: List<List<Piece>>) {
  draft = Draft.of(claims.map(pieces => pieces.map(piece => piece.text).join("")))
  expect read(write(draft)).texts == draft.texts
}

// Neither the editor nor `read` ever leaves a carriage return in a claim.
test "any draft reads back" (texts: List<Text>) {
  draft = Draft.of(texts.map(text => text.replace("\r", "\n")))
  expect read(write(draft)).texts == draft.texts
}

test "a claim that a word processor numbered isn't joined to the one before" {
  expect read("1. A [jaw].\n2.\tA vise with the [jaw].").texts
    == ["A [jaw].", "A vise with the [jaw]."]
}

test "each numbered line is a claim, whatever space follows its number" {
  spaces = List
    .filled_by(0x3001, code => u32(code))
    .filter_map(code => Char.of(code))
    .filter(char => char.is_space() and char is not '\r' | '\n')
  text = each("A vise", "[+Grease]", "Étau")
  for gap in spaces.map(space => "{space}") + [""] {
    expect (gap, read("1. A clamp\n2.5 mm wide\n2.{gap}{text}").texts)
      == (gap, ["A clamp\n2.5 mm wide", text])
    expect read("1. A clamp\n3.{gap}{text}") fails WrongStart { line_number: 2, expected: 2 }
  }
}
