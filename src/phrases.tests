import ./wordings { Preceding }

fn quotes(text: Str) -> List<Str> {
  split = tokens.split(text)
  find_unmarked(split, parts.find_mentions(split)).map(found => found.quoted.of(text))
}

test "a phrase stops at punctuation, a bracket, a citation, an article, 'of', 'and' and 'or'" {
  rest = each([
    "", ".", ", red", "'s edge", " (red)", " - red", "/red", " [red", "] red", " [+red]", " [-red]",
    " []", " claim 1", " CLAIMS 1 to 2", " claim2", " a pin", " an eye", " another", " each pin",
    " of red", " and red", " or red",
  ])
  expect quotes("the swivel pad{rest}") == ["the swivel pad"]
  expect quotes("the swivel pad The pin SAID eye") == ["the swivel pad", "The pin", "SAID eye"]
}

test "a phrase stops at a linking word, where that ends the phrase before a mark" {
  link = each("is", "has", "wherein", "comprising", "with", "between", "on", "through")
  expect quotes("the swivel pad {link} two pins") == ["the swivel pad"]
  expect quotes("the through hole is round") == ["the through hole"]
  expect quotes("the M6 2 by 4 stud is round") == ["the M6 2 by 4 stud"]
}

test "a phrase starts after its count or group, and can be empty" {
  quantity = each([
    "two",
    "2 to 4",
    "1,000",
    "one or more",
    "one or two or 3",
    "at least one",
    "up to 4",
    "plurality of",
    "one set of",
    "set of at least two",
    "at most 2 or more pair of",
  ])
  expect quotes("the {quantity} pins, the {quantity} [pins], the {quantity}, the")
    == ["the {quantity} pins", "the {quantity}", "the"]
  expect quotes("the set screw") == ["the set screw"]
}

test "only 'the' and 'said' outside brackets are unmarked" {
  expect quotes("a pad, an eye, another pin, each pin, two pins, its end, a [the end], bathe") == []
}

test "the article of any mark isn't unmarked" {
  expect quotes("the {each("", "two ")}[{each("jaw", "+jaw", "-jaw", "-", "")}]") == []
}

test "a phrase is left to the mark that it runs into, only if that one is unclear" {
  expect quotes("the upper [jaw], the base carries two [pins], the other two [pins]") == []
  expect quotes("the same [+grease], the upper [-face], the face of [jaw], the hard, upper [jaw]")
    == ["the same", "the upper", "the face", "the hard"]
}

test "'the claim' and 'the preceding claim' aren't unmarked, but other wordings are" {
  expect quotes("The {each("", "preceding ")}{each("claim 1", "CLAIMS")}") == []
  expect quotes("the last claim, the claimed jaw, said claim 1, the preceding step")
    == ["the last", "the claimed jaw", "said", "the preceding step"]
}

test "a pasted word isn't cut short, unless a citation starts inside it" {
  word = each("be\u{301}ton", "cafe\u{301}", "in\u{ad}sert", "T\u{2011}bolt", "on\u{2010}off", "m²")
  expect quotes("the red {word} pad is, the {word}\u{2011} pad")
    == ["the red {word} pad", "the {word}"]
  expect quotes("the sub\u{2011}claim 2") == ["the sub"]
}

fn offer_in(text: Str, offset: Size = 0) -> Offer? {
  split = tokens.split(text)
  first_offer(split, parts.find_mentions(split), offset)
}

fn offers(text: Str) -> List<Str> {
  var found = List<Str>(), offset = 0
  while offer_in(text, offset) is some(offer) {
    found.push(offer.span().of(text))
    offset = offer.span().start + 1
  }

  found
}

test "the phrase after each article and each count in words is offered, once" {
  lead = each([
    "a", "An", "another", "the", "said", "each", "two", "Twelve", "the two", "one or more",
    "at least one", "two or three", "two to 4", "2 or three", "a plurality of", "one set of two",
  ])
  expect offers("with {lead} steel pins, and") == ["steel pins"]
}

test "a count in digits is offered with its phrase, unless it has a bound or a word" {
  expect offers("the 2 steel pins, a 2 by 4 stud, the 2 3 mm pins")
    == ["2 steel pins", "2 by 4 stud", "2 3 mm pins"]
  count = each("at least 2", "up to 2", "more than 1/2", "2 or more", "two to 4", "1 pair of")
  expect offers("the {count} pins") == ["pins"]
}

test "a size isn't cut short where it runs into a word, and doesn't take in a parent" {
  expect offers("two 1/4-inch bolts, two 3\u{2011}jaw chucks, two 1/4\" pins")
    == ["1/4-inch bolts", "3\u{2011}jaw chucks", "1/4"]
  expect offers("claim 1 or two or 3 pins") == ["pins"]
}

test "a count in digits isn't offered if its phrase is empty" {
  expect offers("a 30° chamfer, the 2, a 1/4 [inch bolt], the 2 of them, a 3 mm [pin]") == []
}

test "nothing is offered after a count in digits, or any other word" {
  expect offers("2 pins, its end, any pair of jaws, a [two pins]") == []
}

test "a phrase that starts inside another is offered after it" {
  expect offers("a base carries two pins") == ["base carries two pins", "pins"]
  expect offers("two 3 mm pins") == ["3 mm pins"]
}

test "an empty phrase, one that runs into an unclear mark, and 'the claim' are passed over" {
  expect offers("each of the (red) pins, a steel [jaw], two red [pins], the preceding claim") == []
  expect offers("a steel [+jaw], a preceding claim") == ["steel", "preceding"]
}

test "an offer keeps one word, and never reaches punctuation, a bracket or a citation" {
  text = "an upper face of the\n2 jaws {each(", ", "(", "[", "]", "[pad]", "claim 1", "claim1")} x"
  var offer = offer_in(text) else panic("it has a phrase")
  for words in ["upper", "upper"] {
    offer.drop_word()
    expect offer.span().of(text) == words
  }

  for more in ["", " of", " of the", " of the\n2", " of the\n2 jaws", " of the\n2 jaws"] {
    offer.add_word()
    expect offer.span().of(text) == "upper face{more}"
  }
}

test "a phrase stops before 'any preceding claim', and nothing inside that is offered" {
  text = "the jaw per {each(Preceding.all).text}"
  expect quotes(text) == ["the jaw per"] and offers(text) == ["jaw per"]
  expect quotes("the jaw per any one pin") == ["the jaw per any one pin"]
}
