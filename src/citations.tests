import ./wordings { Ending, Link, Preceding, Wording }

fn parents_of(text: Str) -> List<Int> { parents_in(text, own_number: 9, count: 9) }

test "a claim that cites none is independent" {
  expect parents_of("A [clamp] with 2 [jaws], as reclaimed in 3 ways.") == []
  expect parents_of("A [claim 1] form") == []
}

test "alternatives can be listed or given as a range" {
  expect parents_of("The [clamp] of Claim 2, wherein") == [2]
  expect parents_of("of claim 3 or 2") == [2, 3]
  expect parents_of("of claim 2 or claim 3 or claim 2") == [2, 3]
  expect parents_of("of claim 1, 2, or 4, wherein") == [1, 2, 4]
  expect parents_of("of claim 1 and/or 4") == [1, 4]
  expect parents_of("of any of claims 1, 3 wherein") == [1, 3]
  expect parents_of("of any of claims {each("1-3", "1 to 3", "1–3", "3 through 1")} and 7.")
    == [1, 2, 3, 7]
}

test "a measurement after a citation isn't a parent" {
  expect parents_of("of claim 1, 2 pins being") == [1]
  expect parents_of("of claim 1, 2 [pins] being") == [1]
  expect parents_of("of claims 1 or 3, 2 [pins] being") == [1, 3]
  expect parents_of("of claim 1, 2.5 mm thick") == [1]
  expect parents_of("of claim 1, 2 to 5 mm thick") == [1]
  expect parents_of("of claim 1 or 3, 5 mm thick") == [1, 3]
}

test "a range that runs outside the draft names only its ends" {
  expect parents_of("of claims 2 to 9000000000000") == [2, 9_000_000_000_000]
  expect parents_of("of claims 0 to 3") == [0, 3]
}

test "a citation with no number that can be read is unnumbered" {
  text = each("the preceding claim", "of claim one", "of claim 1 or 99999999999999999999")
  expect find_citations(tokens.split(text), 9).map(citation => citation.is_unnumbered()) == [true]
}

test "numbers are spelled out as a list" {
  expect spell_out([4], "or") == "4" and spell_out([1, 2, 4], "or") == "1, 2 or 4"
}

test "a range can repeat the word 'claim'" {
  expect parents_of("of any one of claim 1 to claim 3") == [1, 2, 3]
  expect parents_of("of claim 1, 3 to claim 5 arranged to") == [1, 3, 4, 5]
  expect parents_of("fixing the clamp of claim 1 to the bench of claim 3") == [1, 3]
}

test "a number after a comma is a parent if what follows can't be counted" {
  expect parents_of("of claim 1, 2 or claim 3") == [1, 2, 3]
  expect parents_of("of claim 1, 2 wherein") == [1, 2]
}

test "a count after a list or a range isn't a parent" {
  expect parents_of("of claims 1 or 2, 4 pins being") == [1, 2]
  expect parents_of("of any of claims 1 to 2, 4 pins being") == [1, 2]
  expect parents_of("the clamp of claim 1 and 3 [pins]") == [1]
}

test "where a number could be a count or a parent, the reading doesn't drift" {
  expect parents_of("of claims 1, 2, 4 arranged to") == [1, 2, 4]
  expect parents_of("of claims 1 and 4 [pins]") == [1, 4]
  expect parents_of("of claims 1, 4 [pins]") == [1]
  expect parents_of("of claim 1 and 4 pins") == [1, 4]
  expect parents_of("of claim 1 or 4 arranged to") == [1, 4]
  expect parents_of("of claim 1, 4 arranged to") == [1, 4]
  expect parents_of("of claim 1, 4 mounted on") == [1]
}

fn expect_read(wording: Wording) {
  text = "The 2 [jaws] {wording.text()}"
  for spelling in [text, text.upper_ascii(), text.replace(" ", "\n\u{a0}")] {
    expect (spelling, parents_in(spelling, 1, wordings.claim_count))
      == (spelling, wording.parents())
  }
}

test "every pair of links, before every ending, names the parents that were meant" {
  (first, is_plural) = (each(Link.all), each(false, true))
  for ending in Ending.all {
    expect_read(Wording { is_plural, first: 2, more: [], ending })
    expect_read(Wording { is_plural, first: 2, more: [(first, 5)], ending })
    for second in Link.all {
      expect_read(Wording { is_plural, first: 2, more: [(first, 5), (second, 11)], ending })
    }
  }
}

test "a citation of any length names the parents that were meant" (wording: Wording) {
  expect_read(wording)
}

test "a citation of twelve claims names them all" {
  more = List.filled_by(11, i => (Link.or_, wordings.Number(i + 2)))
  expect_read(Wording { is_plural: false, first: 1, more, ending: :semicolon })
}

test "no word that carries a claim on is taken for something counted" {
  word = each(
    "wherein",
    "where",
    "whereby",
    "which",
    "in which",
    "with",
    "further",
    "comprising",
    "having",
    "including",
    "characterized",
    "characterised",
    "and",
    "or",
  )
  expect parents_of("of claim 1, 2 {word} the [jaw]") == [1, 2]
  expect parents_of("of claim 1, 2 or {each("more", "fewer", "less")} pins") == [1]
}

test "only the word 'claim' cites a claim" (other: Text) {
  for word in [other, "figure", "step", "item", "claimed", "disclaim", "sub-claim"] {
    if word == other and word.lower_ascii().contains("claim") { continue }
    expect parents_of("as in {word} 2 or 3") == []
  }
}

fn doubts_in(text: Str) -> List<Int> {
  find_citations(tokens.split(text), 9).flat_map(citation => citation.doubts)
}

test "the usual wordings are never in doubt" {
  cited = each(
    "claim 1",
    "claim 1 or 2",
    "claim 1 or claim 2",
    "claims 1 to 3",
    "claims 1-3",
    "claims 1 and 2",
    "claims 1, 2, 3 or 5",
  )
  for ending in [
    "", ".", ", wherein 2 pins", " wherein", " mounted on", " for use", " with 2 pins",
    ", 2 [pins]", " and 2 [pins]", "; 2 [pins]", ", 1/2 inch thick", " to about 2 turns",
    " and two pins", ", M6 bolts", " and a [pin]",
  ] {
    expect (ending, doubts_in("of {cited}{ending}")) == (ending, [])
  }

  expect doubts_in("of claim 1, 2 or 3{each(",", " wherein", " adapted to", " when")}") == []
}

test "a citation's first number is never a label" {
  sign = each(".", ")")
  expect parents_of("claim 2{sign} 7 pins") == [2] and doubts_in("claim 2{sign} 7 pins") == [7]
  expect parents_of("claim 2 or 5{sign} 7 pins") == [2]
  expect doubts_in("claim 2 or 5{sign} 7 pins") == [5, 7]
}

test "a linking word straight after a parent ends what's read, but not one after a count" {
  cited = each("claim 1", "claims 1 or 2", "any preceding claim")
  expect doubts_in("of {cited} {each("with", "having", "wherein")} 7 or 8 pins") == []
  expect doubts_in("of {cited} and oak 7 by 8 studs") == [7, 8]
}

test "a later number is in doubt after a label, a guess, a lost space or 'any preceding claim'" {
  text = each(
    "claim 1 and 2) preferably 4",
    "claim 1 and 2 above, preferably 4",
    "claim 1 or2 or4",
    "claim 1 above or2, 4wherein",
    "any preceding claim or 2, preferably 4",
    "any preceding claim, and preferably 2 to 4",
  )
  expect doubts_in(text) == [2, 4]
}

test "a quantity doesn't take in the number before it" {
  rest = each(", 3 mm thick", " and 2 [bolts]", "\ntwo [pins]", " 3 [pins]", " or [+grease]")
  expect doubts_in("claim 2 or preferably 4{rest}") == [4]
}

test "a number before words that are set aside is a count, as before any other mark" {
  expect parents_of("of claim 1 and 2 [-steps]") == [1]
  expect doubts_in("of claim 1 and 2 [-steps]") == []
}

test "'any preceding claim' is one citation, and names every claim before its own" {
  (wording, number) = (each(Preceding.all).text, each(1, 2, 9, 12))
  for ending in Ending.all.map(each => Text(each.text)) + [". 7 pins"] {
    text = "The 2 [jaws] of {wording}{ending}"
    expect find_citations(tokens.split(text), number).map(each => each.span.of(text)) == [wording]
    expect parents_in(text, number, count: 12) == List.filled_by(number - 1, at => at + 1)
  }
}

test "numbers straight after 'any preceding claim' name the parents" {
  wording = each(Preceding.all).text
  expect parents_of("of {wording} 2 to 3") == [2, 3]
  expect parents_of("of {wording} {each("two to four", "99999999999999999999")}") == []
}

test "a number soon after 'any preceding claim' is in doubt, unless it's plainly a quantity" {
  wording = each(Preceding.all).text
  for ending in [", 2 pins", " and 2 pins", " except 2", " or 2", ", 2 wherein"] {
    expect (ending, doubts_in("of {wording}{ending}")) == (ending, [2])
  }

  expect doubts_in("of {wording} (2 to 3)") == [2, 3]
  for ending in [", 2 [pins]", ", 1/2 inch", " to 20 Nm", " with 2 pins", " to claim 2 or 3"] {
    expect (ending, doubts_in("of {wording}{ending}")) == (ending, [])
  }
}
