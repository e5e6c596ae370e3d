// Builds citations from their pieces, so a test knows which claims are meant without reading them.

pub const claim_count = 12

pub type Number = Int where 1 <= it <= claim_count

pub table Link | text: Str       | is_range: Bool {
  comma        | ", "            | false
  tight_comma  | ","             | false
  or_          | " or "          | false
  comma_or     | ", or "         | false
  and_         | " and "         | false
  comma_and    | ", and "        | false
  and_or       | " and/or "      | false
  comma_and_or | ", and/or "     | false
  ampersand    | " & "           | false
  slash        | "/"             | false
  comma_claim  | ", claim "      | false
  or_claim     | " or claim "    | false
  or_of_claim  | " or of claim " | false
  to           | " to "          | true
  through      | " through "     | true
  thru         | " thru "        | true
  to_claim     | " to claim "    | true
  hyphen       | "-"             | true
  en_dash      | "–"             | true
  em_dash      | " — "           | true
  true_hyphen  | "\u{2010}"      | true
  hard_hyphen  | "\u{2011}"      | true
  figure_dash  | "\u{2012}"      | true
  minus        | "\u{2212}"      | true
}

// None of these cites a claim.
pub table Ending | text: Str {
  nothing        | ""
  semicolon      | "; 7 pins"
  comma          | ", wherein 7 pins"
  wherein        | " wherein 7 pins"
  in_which       | " in which 7 pins"
  further        | " further comprising 7 pins"
  with_          | " with 7 or 8 pins"
  and_           | " and a [claim 7] form"
  count          | ", 7 pins being"
  marked_count   | ", 7 [pins] being"
  added_count    | " and 7 [pins]"
  open_count     | ", 7 or more pins being"
  range_count    | ", 7 to 9 mm thick"
  inches         | ", 7 in long"
  decimal        | ", 7.5 mm thick"
  compound       | ", 7-jaw"
  fraction       | ", 1/2 inch thick"
  mixed_number   | ", 7 1/2 turns long"
  thread         | ", 1/4-20 screws being"
  inch_sign      | ", 3/8\" long"
  curly_inches   | ", 7\u{201d} long"
  feet           | ", 7' long"
  percent        | ", 7 to 9% carbon"
  degrees        | ", 7° off"
  added_length   | " and 7 mm of wire"
  further_count  | ", 7 further pins being"
}

// Each is followed by a parent, or ends a range, but isn't a usual way to say so.
pub const odd_links: List<Text> = [
  "; ",
  " ",
  " (or ",
  " or, alternatively, ",
  " or else ",
  " or of ",
  " of ",
  " or",
  " or\u{200b} ",
  " or claim",
  "--",
  "~",
  " up to ",
  " through to ",
  " to claims ",
  " up to claim ",
]

// None of these cites a claim, though it may look as if it does.
pub const odd_endings: List<Text> = [
  "", "wherein", " mounted on", " when closed", " (as above)", " and 3 pins", ", 3 pins",
  " and 3 [pins]", ", 3 or 4 [pins]", ", 3, 4 or 5 pins", " to 3 turns", " to 1/4 inch",
  ", 3,000 psi", ", 3 × 4 mm", ", 3-4.5 mm", ", 3 and 4 mm", " [+grease]",
]

pub data Wording { is_plural: Bool, first: Number, more: List<(Link, Number)>, ending: Ending }

pub fn Wording.text(self) -> Text {
  // After "claims 1" or "claims 1, 2", nobody could tell a count from one more claim.
  can_be_plural = @more.first() is some((link, _))
    and link is not :comma | :tight_comma
    and not link.text.contains("claim")
  word = if @is_plural and can_be_plural { "claims" } else { "claim" }
  links = @more.map(((link, number)) => "{link.text}{number}").join("")
  "of {word} {@first}{links}{@ending.text}"
}

pub fn Wording.parents(self) -> List<Int> {
  List.filled_by(claim_count, i => i + 1).filter(number => @names(number))
}

fn Wording.names(self, number: Int) -> Bool {
  var previous = @first
  for (link, next) in @more {
    if number == next or (link.is_range and (number - previous) * (number - next) < 0) {
      return true
    }

    previous = next
  }

  number == @first
}

// What can come before a citation, and whether it leaves a "(" open.
pub table Opening | text: Str              | is_open: Bool {
  plain           | "a kit"                | false
  first_item      | "1) a kit"             | false
  closed          | "(1) a kit (12)"       | false
  in_a_mark       | "a [kit (]"            | false
  aside           | "a kit ("              | true
  item_aside      | "a) a box, b) a kit (" | true
  nested          | "a box (or a kit (12)" | true
}

// What can come straight after a number, and whether it makes that a list's label, with no "(" open
// and with one.
pub table Closer | text: Str       | labels: Bool | labels_when_open: Bool {
  comma          | ", wherein"     | false        | false
  paren          | ") a [wrench]." | true         | false
  last_paren     | " )"            | true         | false
  later_paren    | ", red) a pin"  | false        | false
  period         | ". a [wrench]." | true         | true
  period_mark    | ".\n[+grease]"  | true         | true
  period_aside   | ". (spare)"     | true         | true
  period_count   | ". 7 [pins]"    | true         | true
  last_period    | ". "            | false        | false
  period_signs   | ".)\""          | false        | false
}

// Words that a citation is read on through, and whether they have an "or" or an "and". Their own
// numbers are all quantities.
pub table Filler | text: Str                | joins: Bool {
  adverb         | " preferably"            | false
  short          | " cl."                   | false
  signs          | ": (#"                   | false
  any_of         | " any one of"            | false
  to             | " thence to"             | false
  through        | " right through"         | false
  decimal        | " 2.5 M6"                | false
  length         | "; 7 mm"                 | false
  fraction       | "; 1 1/2\""              | false
  thousands      | ", 3,000 psi"            | false
  range          | "; 2 through 4.5 cm"     | false
  dashed         | "; 2—4°"                 | false
  bounded        | "; 2 up to 4%"           | false
  choice         | "; 2 or 2.5 or 3 inches" | true
  or_            | " OR"                    | true
  and_           | ", and"                  | true
}

// A citation is read no further than any of these.
pub table Stop | text: Str {
  end          | "."
  mark         | "; [+oil] or 7"
  counted      | "; 7 [pins] or 8"
  open_count   | " and 7 or more [-steps] or 8"
  group        | "; 1 pair of [+jaws] or 8"
  bracket      | "; ] or 7"
  article      | " a 7 or 8"
  said         | " said 7 or 8"
  about        | " about 7 or 8"
  link         | ", having 7 or 8"
  between      | ", between 7 and 8"
  citation     | "; claim no. 7 or 8"
}

// Each names every claim before the one that it's in.
pub table Preceding | text: Str {
  any_              | "any preceding claim"
  any_of            | "any of the preceding claims"
  one_of            | "one of the preceding claims"
  any_one_of        | "any one of the preceding claims"
  loud              | "ANY Preceding\n \u{a0}claim"
}

// Whole citations. Those with the same `meaning` name the same claims.
pub table Cite | text: Str            | meaning: Str {
  one          | "claim 1"            | "1"
  loud_one     | "CLAIM 01"           | "1"
  three        | "claim 3"            | "3"
  ends         | "claim 1 or 3"       | "13"
  range        | "claims 1 to 3"      | "123"
  repeated     | "claim 1 to claim 3" | "123"
  listed       | "claim 3, 2 or 1"    | "123"
}

// What can come between two citations, and whether it offers them as alternatives.
pub table Bridge | text: Str                  | offers_choice: Bool {
  space          | " "                        | true
  comma          | ", "                       | true
  signs          | "; (\u{200b}"              | true
  or_            | " or "                     | true
  and_           | ",\nAND "                  | true
  ampersand      | " & "                      | true
  and_or         | " and/or "                 | true
  or_as_in       | ", OR as in "              | true
  or_aside       | " (or, with a [pad], "     | true
  or_unnamed     | " or any other claim but " | true
  and_of         | " and of "                 | false
  and_or_of      | " and/or of "              | false
  and_part       | " and a [vise] of "        | false
  except_        | " except "                 | false
  dependent      | " when dependent on "      | false
  later_or       | " with or without "        | false
  longer_word    | " oriented as in "         | false
  part_alone     | " and [+grease], "         | false
  part_named_or  | "; [or] "                  | false
  count_or       | "; 2 or "                  | false
  unnamed        | ", any claim or "          | false
  bare_unnamed   | " and claim, "             | false
}

// Sizes in digits. None ends with the words of another.
pub table Measure | text: Str {
  whole           | "3"
  fraction        | "1/4"
  mixed           | "1 1/2"
  thread          | "1/4-20"
  thousands       | "1,000"
  range           | "2 to 4"
  choice          | "2 or 5"
  dashed          | "2–6"
  fractions       | "1/8 to 3/8"
  decimal         | "2.5"
  to_decimal      | "2 to 4.5"
  from_decimal    | "2.5-7"
}

// Scraps of a claim, which can come in any order.
pub table Piece   | text: Str {
  the             | " the"
  said            | "\nSAID"
  a               | " a"
  each_           | " each"
  two             | " two"
  digit           | " 2"
  fraction        | "/4"
  decimal         | " 2.5"
  bound           | " at least"
  group           | " pair of"
  of              | " of"
  or_             | " or"
  and_            | " and"
  to              | " to"
  with_           | " with"
  jaw             | " jaw"
  unit            | " mm"
  accented        | " cafe\u{301}"
  preceding       | " preceding"
  citation        | " claim 1"
  any_            | " any"
  one             | " one"
  any_preceding   | " any preceding claim"
  of_preceding    | " of the preceding claims"
  joined_citation | "\u{2011}claims 1"
  comma           | ","
  dash            | "-"
  period          | "."
  open_paren      | " ("
  close_paren     | ")"
  open            | " ["
  close           | "]"
  marked          | " [jaw]"
  plus            | " [+oil]"
  aside           | " [-way]"
}

pub fn joined(pieces: [Piece]) -> Text { pieces.map(piece => piece.text).join("") }
