// Returns the count, the size, the quantity and the measurement that end the text.
fn endings(text: Str) -> (Str, Str, Str, Str) {
  split = tokens.split(text)
  starts = split.map(token => token.span.start) + [text.size]
  (
    text[starts[count_start(split)]..],
    text[starts[size_start(split)]..],
    text[starts[quantity_start(split)]..],
    text[starts[measurement_start(split)]..],
  )
}

test endings {
  "a pin"           => ("", "", "", "")
  "a 2 to 4"        => ("2 to 4", "2 to 4", "2 to 4", "2 to 4")
  "the at least 2"  => ("at least 2", "", "at least 2", "at least 2")
  "one set of 3"    => ("3", "3", "one set of 3", "one set of 3")
  "a pair of"       => ("", "", "pair of", "pair of")
  "a 1 1/2"         => ("1/2", "1/2", "1/2", "1 1/2")
  "a 2—4"           => ("4", "4", "4", "2—4")
  "a 2 through 4.5" => ("", "", "", "2 through 4.5")
}
