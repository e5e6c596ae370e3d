import ./samples { clamp, clamp_and_spring, method, on_any }

test "the export has the tree, the gaps and the claims" {
  expect write(Draft.of(clamp)) == """
    4 claims, 2 gaps. Only the parts that the draft marks were checked.

    CLAIM TREE

    1. A clamp comprising a frame and a fixed jaw on the frame.
    ├─ 2. The clamp of claim 1, with a spring.
    │  └─ 4. The clamp of claim 2 or 3, wherein the spring presses the j…  ✗ 2 gaps
    └─ 3. The clamp of claim 1, with a movable jaw.
       └─ 4. (see above)

    GAPS

    Claim 4: 'the spring' hasn't been introduced along claims 1 → 3 → 4.
    Claim 4: 'the jaw' is ambiguous along claims 1 → 3 → 4: fixed jaw (claim 1) or movable jaw (claim 3).

    CLAIMS

    1. A clamp comprising a frame and a fixed jaw on the frame.

    2. The clamp of claim 1, with a spring.

    3. The clamp of claim 1, with a movable jaw.

    4. The clamp of claim 2 or 3, wherein the spring presses the jaw.

    """
}

test "a sound draft's export says that there are no gaps" {
  exported = write(Draft.of(["A [clamp] with [+grease]."]))
  expect exported.contains("GAPS\n\nNone.\n") and exported.ends_with("1. A clamp with grease.\n")
}

test "claims in a circle are set apart" {
  expect write(Draft.of(["A", "Of claim 3", "Of claim 2"])).contains("""
    1. A
    Not connected to an independent claim:
    2. Of claim 3  ✗ 2 gaps
    └─ 3. Of claim 2  ✗ 1 gap
       └─ 2. (see above)
    """)
}

// Returns what's between two headings of an export.
fn section(exported: Str, heading: Str, next: Str) -> Str {
  rest = exported.cut_text("\n{heading}\n\n").1 else panic("it has that heading")
  rest.cut_text("\n{next}\n\n").0
}

// Reads the drawing as a person would, and returns each claim that hangs under another, with that
// other. One at the left edge that isn't set apart hangs under 0.
fn drawn_links(drawing: Str) -> List<(Int, Int)> {
  var links = List<(Int, Int)>(), path = List<Int>(), is_set_apart = false
  for line in drawing.lines() {
    if line.starts_with("Not connected") {
      is_set_apart = true
      continue
    }

    start = line.cut('.').0
    digits = start.cut_last(' ').1 else start
    number = digits.to_int() else panic("each line has a number")
    path.truncate((start.char_count() - digits.size) / 3)
    if not (path.is_empty() and is_set_apart) { links.push((number, path.last() else 0)) }
    path.push(number)
  }

  links.sorted()
}

fn expect_whole_export(parents: [List<Int>]) {
  texts = List.filled_by(parents.size, at => {
    "Number{at + 1}, the [pin]{parents[at].map(parent => " of claim {parent}").join("")}"
  })

  exported = write(Draft.of(texts))
  drawing = section(exported, "CLAIM TREE", "GAPS")
  var links = List<(Int, Int)>(), gap_lines = List<Text>()
  for at, found in Review.new(Draft.of(texts)).gaps {
    expect drawing.count("{at + 1}. Number{at + 1},") == 1
    expect exported.contains("\n{at + 1}. {texts[at].replace("[pin]", "pin")}\n")
    if parents[at].is_empty() { links.push((at + 1, 0)) }
    for parent in 1..=parents.size {
      if parents[at].has(parent) { links.push((at + 1, parent)) }
    }

    gap_lines += found.map(gap => "Claim {at + 1}: {gap.problem.message()}\n")
  }

  expect drawn_links(drawing) == links
  expect section(exported, "GAPS", "CLAIMS") == gap_lines.join("")
  expect exported.starts_with("{parents.size} claims, {gap_lines.size.with_commas()} gaps.")
  expect draft_file.read(section(exported, "CLAIMS", "nothing")).texts
    == texts.map(text => text.replace("[pin]", "pin"))
}

type Parent = Int where 0 <= it <= 7

test "each claim hangs under each of its parents and no others, and each title and gap is there once" (
  parents: [List<Parent>; 6],
) {
  expect_whole_export(List.filled_by(6, at => parents[at].map(parent => Int(parent))))
}

test "nothing is left out of a wide tree, a deep one, or one with every link" {
  shape = each("wide", "deep", "full")
  expect_whole_export(List.filled_by(40, at => {
    earlier = List.filled_by(at, i => i + 1)
    match shape {
      "wide" => copy earlier.first_items(1)
      "deep" => copy earlier.last_items(1)
      else => earlier
    }
  }))
}

test "a space inside a bracket still parts two words in the export" {
  expect write(Draft.of(["A[ jaw] with a [pin ]on it"])).ends_with("1. A jaw with a pin on it\n")
}

table Spacing | text: Str {
  tight       | ""
  space       | " "
  new_line    | "\n"
  no_break    | "\u{a0}"
}

table Sign | text: Str {
  no_sign  | ""
  plus     | "+"
  minus    | "-"
}

test "the exported claim is the draft's own text, less its brackets and their signs" (
  marks: List<([Spacing; 4], Sign)>,
) {
  text = marks
    .map(((gaps, sign)) => {
      "a{gaps[0].text}[{sign.text}{gaps[1].text}Fixed{gaps[2].text}jaw{gaps[3].text}]"
    })
    .join("")
  expect draft_file.read(section(write(Draft.of([text])), "CLAIMS", "nothing")).texts
    == [text.replace("[", "").replace("]", "").replace("+", "").replace("-", "")]
}

test "the export lists what was set aside, in order, after the gaps" {
  exported = write(Draft.of([method, "A [pin].", "Of claim 2, on the [-other\n  hand]."]))
  expect exported.starts_with("3 claims, 1 gap, 3 set aside. ")
  expect exported.contains("""
    GAPS

    Claim 1: 'the hole' hasn't been introduced.

    SET ASIDE

    Claim 1: steps
    Claim 1: hole
    Claim 3: other hand

    CLAIMS

    1. A method comprising the steps of drilling a hole and tapping the hole.

    """)
}

test "a claim of 'any preceding claim' hangs under each claim before it, and keeps its wording" {
  exported = write(Draft.of(clamp_and_spring + [on_any]))
  expect exported.starts_with("3 claims, no gaps.")
  expect drawn_links(section(exported, "CLAIM TREE", "GAPS")) == [(1, 0), (2, 1), (3, 1), (3, 2)]
  expect exported.ends_with("\n3. The clamp of any preceding claim, wherein the base is steel.\n")
}
