import ./citations
import ./parts
import ./tokens

test "every dash joins two claims, but only some join two counts, or the halves of a name" {
  (dash, is_count, is_name) = each([
    ("-", true, true),
    ("\u{2010}", false, true),
    ("\u{2011}", false, true),
    ("–", true, false),
    ("—", false, false),
    ("\u{2012}", false, false),
    ("\u{2212}", false, false),
  ])
  expect citations.parents_in("of claims 2{dash}4", own_number: 9, count: 9) == [2, 3, 4]
  pins = parts.find_mentions(tokens.split("the 2{dash}4 [pins]"))[0]
  expect pins.role == if is_count { :reference } else { :unclear }
  expect parts.fits(parts.name_of("bolt"), parts.name_of("T{dash}bolt")) == is_name
}
