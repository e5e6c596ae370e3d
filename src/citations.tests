fn parents_of(text: Str) -> List<Int> { parents_in(text, count: 9) }

test "a claim that cites none is independent" {
  expect parents_of("A [clamp] with 2 [jaws], as reclaimed in 3 ways.") == []
  expect parents_of("A [claim 1] form") == []
}

test "alternatives can be listed or given as a range" {
  expect parents_of("The [clamp] of Claim 2, wherein") == [2]
  expect parents_of("of claim 3 or 2") == [2, 3]
  expect parents_of("of claim 2 or claim 3 or claim 2") == [2, 3]
  expect parents_of("of claim 1, 2, or 4, wherein") == [1, 2, 4]
  expect parents_of("of claim 1 and/or 4") == [1, 4]
  expect parents_of("of any of claims 1, 3 wherein") == [1, 3]
  expect parents_of("of any of claims {each("1-3", "1 to 3", "1–3", "3 through 1")} and 7.")
    == [1, 2, 3, 7]
}

test "a measurement after a citation isn't a parent" {
  expect parents_of("of claim 1, 2 pins being") == [1]
  expect parents_of("of claim 1, 2 [pins] being") == [1]
  expect parents_of("of claims 1 or 3, 2 [pins] being") == [1, 3]
  expect parents_of("of claim 1, 2.5 mm thick") == [1]
  expect parents_of("of claim 1, 2 to 5 mm thick") == [1]
  expect parents_of("of claim 1 or 3, 5 mm thick") == [1, 3]
}

test "a range that runs outside the draft names only its ends" {
  expect parents_of("of claims 2 to 9000000000000") == [2, 9_000_000_000_000]
  expect parents_of("of claims 0 to 3") == [0, 3]
}

test "a citation with no number that can be read is unnumbered" {
  text = each("any preceding claim", "of claim one", "of claim 1 or 99999999999999999999")
  expect find_citations(tokens.split(text)).map(citation => citation.is_unnumbered()) == [true]
}

test "numbers are spelled out as a list" {
  expect spell_out([4], "or") == "4" and spell_out([1, 2, 4], "or") == "1, 2 or 4"
}
