fn described(text: Str) -> Text {
  split(text).map(token => "{token.kind.name}:{token.text}").join(" ")
}

test "words, numbers, marks and punctuation are told apart" {
  expect described("The [Fixed Jaw] of claim 12,")
    == "word:the mark:Fixed Jaw word:of word:claim number:12 symbol:,"
  expect described("") == "" and described(" \n\t\u{a0}") == ""
}

test "a hyphen or a decimal point can be inside a word" {
  expect described("type-A 3-jaw 2.5 2nd") == "word:type-a word:3-jaw word:2.5 word:2nd"
  expect described("1-3. a-") == "number:1 symbol:- number:3 symbol:. word:a symbol:-"
}

test "a bracket with no partner is stray" {
  expect described("[a [b] ] [") == "stray_bracket:[ word:a mark:b stray_bracket:] stray_bracket:["
}

test "the tokens cover all but the spaces, in order" (text: Text) {
  var end = 0
  for token in split(text) {
    expect text[end..token.span.start].chars.all(char => char.is_space())
    expect token.span.start < token.span.end
    end = token.span.end
  }

  expect text[end..].chars.all(char => char.is_space())
}
