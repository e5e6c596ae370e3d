// The part that d starts a dependent claim with.
import ./driver { Driver }

test "d names the part that its parent starts with" {
  (parent, subject) = each([
    ("A [clamp] with a [base].", "[clamp]"),
    ("[+Apparatus] with a [base].", "[Apparatus]"),
    ("A [+-5 V rail]", "[+-5 V rail]"),
    ("A [++5 V rail].", "[++5 V rail]"),
  ])
  var editor = Driver.new([parent])
  editor.press("d")
  expect editor.texts()[1] == "The {subject} of claim 1, wherein "
  expect editor.app.selected_gaps() == []
}

test "d says 'the invention' if its parent doesn't start with a part" {
  parent = each(
    "A clamp.",
    "A clamp comprising a [base].",
    "A [-method] of making a [clamp].",
    "A [-kind] of [+clamp]",
  )
  var editor = Driver.new([parent])
  editor.press("d")
  expect editor.texts()[1] == "The invention of claim 1, wherein "
}

test "the invention that d writes has a gap, as it isn't marked" {
  var editor = Driver.new(["A clamp comprising a [base]."])
  editor.press("d")
  expect editor.messages() == ["2: 'The invention' isn't marked, so it wasn't checked."]
}

// What can come before a claim's first mark.
table Lead   | text: Str             | is_word: Bool {
  article    | "A "                  | true
  number     | "2 "                  | true
  hyphenated | "Quick\u{2011}lock\n" | true
  accented   | "Be\u{301}ton "       | true
  possessive | "User's "             | true
  signs      | "\" - "               | false
  invisible  | "\u{200b} "           | false
}

table Sign  | text: Str {
  plus      | "+"
  minus     | "-"
  space     | " "
  invisible | "\u{200b}"
}

type Leads = List<Lead> where it.size <= 3

test "whatever a claim starts with, d refers to that very part, or else to none" (
  leads: Leads,
  signs: List<Sign>,
) {
  mark = "[{signs.map(sign => sign.text).join("")}5 V rail]"
  var editor = Driver.new(["{leads.map(lead => lead.text).join("")}{mark} on a [base]."])
  editor.press("d")
  [parent, dependent] = editor.app.review.outlines else panic("d adds a claim")
  if leads.count(lead => lead.is_word) > 1 or signs.first() == :minus {
    expect editor.texts()[1] == "The invention of claim 1, wherein "
  } else {
    expect dependent.mentions.map(each => (each.role, each.label))
      == [(:reference, parent.mentions[0].label)]
  }
}
