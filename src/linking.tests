// Returns whether the first word ends a phrase, can be counted, and joins one more parent.
fn answers(text: Str) -> (Bool, Bool, Bool) {
  split = tokens.split(text)
  word = word_at(split, 0)
  (ends_phrase(split, 0), can_be_counted(word, word_at(split, 1)), is_joining_word(word))
}

test answers {
  "pins"       => (false, true, false)
  "on"         => (true, true, false)
  "with"       => (true, false, false)
  "adapted to" => (false, false, false)
  "to"         => (true, true, true)
  "or"         => (false, false, true)
  "or more"    => (false, true, true)
}
