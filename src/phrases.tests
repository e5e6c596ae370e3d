fn quotes(text: Str) -> List<Str> {
  split = tokens.split(text)
  find_unmarked(split, parts.find_mentions(split)).map(found => found.quoted.of(text))
}

test "a phrase stops at punctuation, a bracket, a citation, an article, 'of', 'and' and 'or'" {
  rest = each([
    "", ".", ", red", "'s edge", " (red)", " - red", "/red", " [red", "] red", " [+red]", " [-red]",
    " []", " claim 1", " CLAIMS 1 to 2", " claim2", " a pin", " an eye", " another", " each pin",
    " of red", " and red", " or red",
  ])
  expect quotes("the swivel pad{rest}") == ["the swivel pad"]
  expect quotes("the swivel pad The pin SAID eye") == ["the swivel pad", "The pin", "SAID eye"]
}

test "a phrase stops at a linking word, where that ends the phrase before a mark" {
  link = each("is", "has", "wherein", "comprising", "with", "between", "on", "through")
  expect quotes("the swivel pad {link} two pins") == ["the swivel pad"]
  expect quotes("the through hole is round") == ["the through hole"]
  expect quotes("the M6 2 by 4 stud is round") == ["the M6 2 by 4 stud"]
}

test "a phrase starts after its count or group, and can be empty" {
  quantity = each([
    "two",
    "2 to 4",
    "1,000",
    "one or more",
    "one or two or 3",
    "at least one",
    "up to 4",
    "plurality of",
    "one set of",
    "set of at least two",
    "at most 2 or more pair of",
  ])
  expect quotes("the {quantity} pins, the {quantity} [pins], the {quantity}, the")
    == ["the {quantity} pins", "the {quantity}", "the"]
  expect quotes("the set screw") == ["the set screw"]
}

test "only 'the' and 'said' outside brackets are unmarked" {
  expect quotes("a pad, an eye, another pin, each pin, two pins, its end, a [the end], bathe") == []
}

test "the article of any mark isn't unmarked" {
  expect quotes("the {each("", "two ")}[{each("jaw", "+jaw", "-jaw", "-", "")}]") == []
}

test "a phrase is left to the mark that it runs into, only if that one is unclear" {
  expect quotes("the upper [jaw], the base carries two [pins], the other two [pins]") == []
  expect quotes("the same [+grease], the upper [-face], the face of [jaw], the hard, upper [jaw]")
    == ["the same", "the upper", "the face", "the hard"]
}

test "'the claim' and 'the preceding claim' aren't unmarked, but other wordings are" {
  expect quotes("The {each("", "preceding ")}{each("claim 1", "CLAIMS")}") == []
  expect quotes("the last claim, the claimed jaw, said claim 1, the preceding step")
    == ["the last", "the claimed jaw", "said", "the preceding step"]
}

test "a pasted word isn't cut short, unless a citation starts inside it" {
  word = each("be\u{301}ton", "cafe\u{301}", "in\u{ad}sert", "T\u{2011}bolt", "on\u{2010}off", "m²")
  expect quotes("the red {word} pad is, the {word}\u{2011} pad")
    == ["the red {word} pad", "the {word}"]
  expect quotes("the sub\u{2011}claim 2") == ["the sub"]
}
