fn roles(text: Str) -> List<Role> {
  find_mentions(tokens.split(text)).map(mention => mention.role)
}

fn broken(text: Str) -> List<Str> {
  find_broken_marks(tokens.split(text)).map(span => span.of(text))
}

test "an article or a count introduces a part" {
  lead = each(
    "a",
    "An",
    "with another",
    "two",
    "3",
    "at least one",
    "one or more",
    "a pair of",
    "a plurality of",
    "two or more",
    "the [base] has a",
    "the base has two",
    "the base, a",
  )
  expect roles("{lead} [pin]").last() == :introduction
}

test "the, said and each refer to a part, even through a count" {
  lead = each(
    "the",
    "The",
    "SAID",
    "each",
    "the two",
    "the at least one",
    "said one or more",
    "the plurality of",
    "one of the",
    "a face of the\n",
  )
  expect roles("{lead} [pin]") == [:reference]
}

test "a mark whose role would be a guess is unclear" {
  lead = each(
    "",
    "having",
    "the upper",
    "a steel",
    "the other two",
    "the first pair of",
    "the grade A",
    "the size 10",
    "the type-a",
    "a,",
    "bathe",
  )
  expect roles("{lead} [pin]") == [:unclear]
}

test "a plus introduces a part with no article" {
  [grease] = find_mentions(tokens.split("packed with [+grease]")) else panic("one mention")
  expect grease.role is :introduction and grease.label == "grease"
}

test "case and spacing don't count in a name" {
  [jaw] = find_mentions(tokens.split("a [ Fixed\n JAW ]")) else panic("one mention")
  expect jaw.label == "Fixed JAW" and jaw.name == ["fixed", "jaw"]
  expect name_of("B\u{e9}ton") == name_of("be\u{301}ton")
}

test "a reference fits the end of a name, in whole words" {
  expect fits(name_of("jaw"), name_of("jaw")) and fits(name_of("jaw"), name_of("fixed jaw"))
  expect not fits(name_of("fixed jaw"), name_of("jaw"))
  expect not fits(name_of("jaw"), name_of("jaw pad"))
  expect not fits(name_of("screw"), name_of("setscrew"))
}

// What comes before a piece of a name.
table Break   | text: Str  | is_hyphen: Bool {
  space       | " "        | false
  nothing     | ""         | false
  soft_hyphen | "\u{ad}"   | false
  hyphen      | "-"        | true
  true_hyphen | "\u{2010}" | true
  hard_hyphen | "\u{2011}" | true
}

const pieces: List<Text> = ["quick", "Lock", "T", "béton", "BOLT"]

fn pieces_from(start: Size, breaks: [Break]) -> Text {
  var label = pieces[start]
  for at in start + 1..pieces.size { label.add("{breaks[at - 1].text}{pieces[at]}") }
  label
}

test "a name's ending fits it after a space, or if it's one word, after a hyphen" (
  breaks: [Break; 4],
) {
  name = name_of(pieces_from(0, breaks))
  for start in 1..pieces.size {
    ending = pieces_from(start, breaks).lower_ascii()
    (before, is_one_word) = (breaks[start - 1], not breaks[start..].has(:space))
    expect (ending, fits(name_of(ending), name))
      == (ending, before is :space or (before.is_hyphen and is_one_word))
    expect not fits(name, name_of(ending))
    expect not fits(name_of(ending), name_of("{pieces_from(0, breaks)}{before.text}head"))
  }
}

test "empty and unpaired brackets are broken, and aren't mentions" {
  text = "a [] the [ ] [+] a [jaw the [pin]]"
  expect broken(text) == ["[]", "[ ]", "[+]", "[", "]"]
  expect roles(text) == [:reference]
}

// The tests below build each wording from its pieces, so they know its role without reading it.

const counts: List<Text> = [
  "one", "two", "three", "four", "five", "six", "seven", "eight", "nine", "ten", "eleven", "twelve",
  "1", "40", "1,000", "1/2", "one or two", "2 to 4", "2-4", "2–4", "2 or 3 or 4",
]

fn quantities() -> List<Text> {
  bounds = ["", "at least ", "at most ", "more than ", "fewer than ", "less than ", "up to "]
  bounded = bounds.flat_map(bound => {
    counts.flat_map(count => [Text(bound) + count, "{bound}{count} or more"])
  })

  bounded + ["one pair of", "at least one set of", "set of two", "plurality of at least 3"]
}

const groups: List<Text> = ["plurality of", "pair of", "set of", "series of"]

fn expect_role(lead: Str, mark: Str, role: Role) {
  for spelling in [Text(lead), lead.upper_ascii(), lead.replace(" ", "\n\u{a0}")] {
    expect (spelling, roles("{spelling}{mark}").last()) == (spelling, role)
  }
}

fn any_opening() -> Str {
  each("", "wherein ", "the [jaw] ", "of claim 1, ", "the base has ", "(")
}

test "whatever count or group comes between, a part that's called 'the' is a reference" {
  lead = "{any_opening()}{each("the", "said", "each")} "
  for between in [Text("")] + groups + quantities() {
    expect_role("{lead}{between} ", "[pins]", :reference)
  }
}

test "any count, or an article with any group, introduces a part" {
  opening = any_opening()
  for quantity in quantities() { expect_role("{opening}{quantity} ", "[pins]", :introduction) }
  for group in [Text("")] + groups {
    for article in ["a", "an", "another"] {
      expect_role("{opening}{article} {group} ", "[pins]", :introduction)
    }
  }
}

test "one more word or sign after 'the' never makes a part look new" {
  lead = "{each("the", "said")} {each("other ", "remaining ", "no ", "#", "(")}"
  for between in groups + quantities() + ["a", "a pair of"] {
    expect_role("{lead}{between} ", "[pins]", :unclear)
  }
}

test "a word that's no article and no count leaves a mark unclear" {
  word = each("any", "its", "this", "these", "both", "every", "some", "of", "and", "or", "more")
  expect_role("{any_opening()}{word} ", "[pins]", :unclear)
  for group in groups { expect_role("{word} {group} ", "[pins]", :unclear) }
}

test "a plus doesn't hide a reference" {
  expect_role(each("the ", "said ", "each ", "the two "), "[+grease]", :reference)
}

test "after any text at all, 'the' refers and 'a' introduces" (opening: Text) {
  expect roles("{opening} the [pin]").last() == :reference
  expect roles("{opening} with a [pin] on a [pad]").last() == :introduction
}

table Scrap | text: Str {
  open      | "["
  close     | "]"
  plus      | "+"
  minus     | "-"
  space     | " "
  wide      | "\u{3000}"
  invisible | "\u{200b}"
  name      | "jaw"
}

test "every bracket belongs to one mention or to one broken mark" (scraps: List<Scrap>) {
  text = scraps.map(scrap => scrap.text).join("")
  split = tokens.split(text)
  spans = find_mentions(split).map(mention => mention.span) + find_broken_marks(split)
  for at, byte in text.bytes {
    if byte is '[' | ']' { expect spans.count(span => span.start <= at < span.end) == 1 }
  }
}

test "names that look the same are the same" {
  name = "user's c-clamp pad"
  for at in 0..=name.size {
    for unseen in "\u{ad}\u{200b}\u{200c}\u{200d}\u{200e}\u{2060}\u{feff}".chars {
      expect name_of("{name[..at]}{unseen}{name[at..]} {unseen}") == name_of(name)
    }
  }

  for (typed, printed) in [("-", "\u{2010}"), ("-", "\u{2011}"), ("'", "\u{2019}")] {
    expect name_of(name.replace(typed, printed)) == name_of(name)
  }
}

test "a name that can't be seen is no name" {
  text = "the [{each("", "+", "-")}\u{200b} \u{ad}]"
  expect roles(text) == [] and broken(text).size == 1
}

// What can describe a part, between its article and its count.
table Modifier | text: Str {
  very         | "very"
  same         | "same"
  remaining    | "remaining"
  stainless    | "stainless steel"
  both_ends    | "upper and lower"
  listed       | "first, outer"
  numbered     | "No."
  hash         | "size #"
  metric       | "M6 x"
  thread       | "3/8\"-"
  lumber       | "2 by"
  only         | "one and only"
  choice       | "one, two, or"
  some_or      | "one or"
  sets         | "two sets of"
  aside        | "(outer)"
}

test "however a part is described, it isn't new if its phrase starts with 'the'" (
  modifiers: List<Modifier>,
) {
  described = modifiers.map(modifier => modifier.text).join(" ")
  for definite in ["the", "said", "these", "those", "this", "its", "their"] {
    for count in ["two", "20", "at least one", "between 2 and 4", "set of 3", "grade A", "type A"] {
      text = "a [jaw] with {definite} {described} {count} [pins]"
      expect (text, roles(text).last() == :introduction) == (text, false)
    }
  }
}

test "a count that starts a phrase of its own introduces a part" {
  earlier = each("the upper face", "said two [jaws]", "the [clamp] of claim 1", "its end")
  for link in [
    "has", "having", "comprises", "further comprising", "includes only", "is held by", "rests on",
    "between", "consists of", "with", "and", ",", ", and", ";", "wherein", "has each of",
  ] {
    for count in ["two", "at least 3", "one set of"] {
      expect_role("{earlier} {link} {count} ", "[pins]", :introduction)
    }
  }
}

test "a plus settles that a part is new" {
  expect_role(each("the base carries two ", "fixing to the frame a "), "[+pins]", :introduction)
}

test "a minus sets words aside, whatever comes before them" {
  lead = each("", "a", "the", "said two", "the upper", "at least one")
  [steps] = find_mentions(tokens.split("{lead} [- last\n steps]")) else panic("one mention")
  expect steps.role is :set_aside and steps.label == "last steps"
}

test "only the first sign in a bracket counts" {
  found = find_mentions(tokens.split("a [+-5 V], a [ -5 V], a [-+5 V], a [--5 V]"))
  expect found.map(each => (each.role, each.label)) == [
    (:introduction, "-5 V"),
    (:introduction, "-5 V"),
    (:set_aside, "+5 V"),
    (:set_aside, "-5 V"),
  ]
}

test "to the marks after them, words that are set aside are a mark like any other" {
  rest = each("two [pins]", "grade A [bolt]", "a [pin]", "upper [jaw]", "the [jaw]")
  expect roles("the [-base] {rest}").last() == roles("the [base] {rest}").last()
}
