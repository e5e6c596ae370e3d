fn roles(text: Str) -> List<Role> {
  find_mentions(tokens.split(text)).map(mention => mention.role)
}

fn broken(text: Str) -> List<Str> {
  find_broken_marks(tokens.split(text)).map(span => span.of(text))
}

test "an article or a count introduces a part" {
  lead = each(
    "a",
    "An",
    "with another",
    "two",
    "3",
    "at least one",
    "one or more",
    "a pair of",
    "a plurality of",
    "two or more",
    "the [base] has a",
    "the base has two",
    "the base, a",
  )
  expect roles("{lead} [pin]").last() == :introduction
}

test "the, said and each refer to a part, even through a count" {
  lead = each(
    "the",
    "The",
    "SAID",
    "each",
    "the two",
    "the at least one",
    "said one or more",
    "the plurality of",
    "one of the",
    "a face of the\n",
  )
  expect roles("{lead} [pin]") == [:reference]
}

test "a mark whose role would be a guess is unclear" {
  lead = each(
    "",
    "having",
    "the upper",
    "a steel",
    "the other two",
    "the first pair of",
    "the grade A",
    "the size 10",
    "the type-a",
    "a,",
    "bathe",
  )
  expect roles("{lead} [pin]") == [:unclear]
}

test "a plus introduces a part with no article" {
  [grease] = find_mentions(tokens.split("packed with [+grease]")) else panic("one mention")
  expect grease.role is :introduction and grease.label == "grease"
}

test "case and spacing don't count in a name" {
  [jaw] = find_mentions(tokens.split("a [ Fixed\n JAW ]")) else panic("one mention")
  expect jaw.label == "Fixed JAW" and jaw.name == ["fixed", "jaw"]
  expect name_of("B\u{e9}ton") == name_of("be\u{301}ton")
}

test "a reference fits the end of a name, in whole words" {
  expect fits(name_of("jaw"), name_of("jaw")) and fits(name_of("jaw"), name_of("fixed jaw"))
  expect not fits(name_of("fixed jaw"), name_of("jaw"))
  expect not fits(name_of("jaw"), name_of("jaw pad"))
  expect not fits(name_of("screw"), name_of("setscrew"))
}

test "empty and unpaired brackets are broken, and aren't mentions" {
  text = "a [] the [ ] [+] a [jaw the [pin]]"
  expect broken(text) == ["[]", "[ ]", "[+]", "[", "]"]
  expect roles(text) == [:reference]
}
