import ./tokens

fn outline(parents: [Int], text: Str) -> Outline {
  Outline { parents, mentions: parts.find_mentions(tokens.split(text)) }
}

// Judges "the [name]" at the end of the last claim.
fn at_end(claims: [Outline], name: Str) -> Verdict {
  lineage = ancestors(claims, claims.size) else panic("the chains are whole")
  place = Place { number: claims.size, mentions_before: claims[claims.size - 1].mentions.size }
  judge(claims, lineage, place, parts.name_of(name))
}

fn diamond(top: Str, left: Str, right: Str) -> List<Outline> {
  [outline([], top), outline([1], left), outline([1], right), outline([2, 3], "")]
}

test "a part has to be introduced along every chain" {
  expect at_end(diamond("", "a [spring]", "a [spring]"), "spring").passes()
  expect at_end(diamond("", "a [spring]", ""), "spring") == Verdict { missing_along: [1, 3] }
  expect at_end(diamond("", "the [spring]", "a [spring]"), "spring")
    == Verdict { missing_along: [1, 2] }
}

test "a part that's inherited by two routes is still one part" {
  expect at_end(diamond("a [jaw]", "", ""), "jaw").passes()
}

test "two parts are ambiguous only if one chain has both" {
  expect at_end(diamond("", "a [coil spring]", "a [leaf spring]"), "spring").passes()
  expect at_end(diamond("a [jaw]", "", "a [movable jaw]"), "jaw")
    == Verdict { ambiguous_along: [1, 3] }
}

test "a reference can be missing along one chain and ambiguous along another" {
  expect at_end(diamond("", "a [pin] and a [pin]", ""), "pin")
    == Verdict { missing_along: [1, 3], ambiguous_along: [1, 2] }
}

test "only what comes earlier in the claim itself counts" {
  claims = [outline([], "the [jaw], a [jaw], the [jaw], a [jaw]")]
  expect judge(claims, [], Place { number: 1, mentions_before: 0 }, ["jaw"])
    == Verdict { missing_along: [] }
  expect judge(claims, [], Place { number: 1, mentions_before: 2 }, ["jaw"]).passes()
}

test "a parent that comes later still passes its parts down" {
  claims = [outline([2], ""), outline([], "a [jaw]"), outline([1], "")]
  expect ancestors(claims, 3) == [2, 1] and at_end(claims, "jaw").passes()
}

test "there's no lineage through a circle or a claim that doesn't exist" {
  claims = [
    outline([2], ""),
    outline([1], ""),
    outline([3], ""),
    outline([0], ""),
    outline([9], ""),
  ]
  expect ancestors(claims, each(1..=5)) is none
  expect ancestors(claims + [outline([], ""), outline([6, 1], "")], 7) is none
}

test "a claim with 2^98 chains is judged at once" {
  var claims: List<Outline> = [outline([], "a [jaw]")]
  for number in 2..=100 {
    claims.push(outline(List.filled_by(number - 1, i => i + 1), ""))
  }

  expect at_end(claims, "jaw").passes()
}
