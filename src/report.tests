import ./driver { clamp }

test "the export has the tree, the gaps and the claims" {
  expect write(Draft.of(clamp)) == """
    4 claims, 2 gaps. Only the parts that the draft marks were checked.

    CLAIM TREE

    1. A clamp comprising a frame and a fixed jaw on the frame.
    ├─ 2. The clamp of claim 1, with a spring.
    │  └─ 4. The clamp of claim 2 or 3, wherein the spring presses the j…  ✗ 2 gaps
    └─ 3. The clamp of claim 1, with a movable jaw.
       └─ 4. (see above)

    GAPS

    Claim 4: 'the spring' hasn't been introduced along claims 1 → 3 → 4.
    Claim 4: 'the jaw' is ambiguous along claims 1 → 3 → 4: fixed jaw (claim 1) or movable jaw (claim 3).

    CLAIMS

    1. A clamp comprising a frame and a fixed jaw on the frame.

    2. The clamp of claim 1, with a spring.

    3. The clamp of claim 1, with a movable jaw.

    4. The clamp of claim 2 or 3, wherein the spring presses the jaw.

    """
}

test "a sound draft's export says that there are no gaps" {
  exported = write(Draft.of(["A [clamp] with [+grease]."]))
  expect exported.contains("GAPS\n\nNone.\n") and exported.ends_with("1. A clamp with grease.\n")
}

test "claims in a circle are set apart" {
  expect write(Draft.of(["A", "Of claim 3", "Of claim 2"])).contains("""
    1. A
    Not connected to an independent claim:
    2. Of claim 3  ✗ 2 gaps
    └─ 3. Of claim 2  ✗ 1 gap
       └─ 2. (see above)
    """)
}

type Parent = Int where 0 <= it <= 7

test "whatever the parents are, the export has every claim and every gap" (
  parents: [List<Parent>; 6],
) {
  draft = Draft.of(List.filled_by(6, at => {
    "Number{at + 1}, the [pin]{parents[at].map(parent => " of claim {parent}").join("")}"
  }))

  exported = write(draft)
  (drawing, _) = exported.cut_text("GAPS")
  for at, found in Review.new(draft).gaps {
    expect drawing.count("{at + 1}. Number{at + 1},") == 1
    expect found.all(gap => exported.contains("\nClaim {at + 1}: {gap.problem.message()}\n"))
    expect exported.contains("\n{at + 1}. {draft.texts[at].replace("[pin]", "pin")}\n")
  }
}
