# Reviews

## 2027-01-09, at 07ee389

**Tried,** in the built program: about 100 wordings of citations and articles; moving, adding and
deleting around "any preceding claim"; tabs, control characters, accents and pastes; a file that's
replaced, cut short, linked or in a missing folder; signals and a closed terminal; paging through a
long inherited claim; and 200 claims of "any preceding claim", at about 90 ms a key. In a test that
isn't committed, 96,000 random claims were reordered or marked, and exported, with no panic.

Bugs 1 and 2 use this draft, with a claim 5 added:

    1. A [clamp] with a [base].
    2. The [clamp] of claim 1, with a [spring].
    3. The [clamp] of claim 2, with a [pad].
    4. The [clamp] of claim 1, with a [pin].

### Bug 1: a parent after an extra word is dropped, with no gap
**Input:** `5. The [clamp] of claim 2 or any one of 3 to 4, wherein the [spring] is steel.` It's the
same with `claims 2 to 3 inclusive or 4`, `claim 2 or preferably 4`, `claim 2 above or 4`, `claims 2
through and including 4` and `claim 2 or four`.

**Right:** claim 4 is a parent, so the spring is missing along 1 → 4 → 5 (the spec, and rule 1). Or
else there's a gap that asks about the number, as there is for `claim 2 or #4`. A change of order
keeps that parent, or is refused (rule 4). README.md allowed for misreadings, but NOTES.md lists
none of these, and no reader would take this 4 for a quantity.

**Seen:** "5 claims, no gaps". x on claim 4 deletes it, which leaves the last claim naming itself,
with "4 claims, no gaps". Or - on claim 4 moves it up, and the 4 stays, so `claim 2 or preferably 4`
now names the claim with the pad. `claims 2 to 3 inclusive or 4` becomes `claims 2 or 4 inclusive or
4`, and has lost the claim with the pin. The count is still "no gaps".

### Bug 2: of several numbers in doubt, only the first holds up a change
**Input:** `5. The [clamp] of claims 1; 2; 4, wherein the [base] is steel.`, or the same with `claim
1 (or 2 or 4)` or `claim 1 (or 2 to 4)`. Press - or x on claim 4, or n on claim 3.

**Right:** the change is refused, as it is with `claims 1; 4`. NOTES.md says that numbers written
this way are in doubt, and that one in doubt holds up any renumbering that could touch it (rule 4).

**Seen:** the only gap is "Is 2 a parent?", and each change is made. The 4 stays as it was, so it now
means the claim with the pad, claim 5 itself, or the new empty claim. Someone who then rewords it as
`claim 1, 2 or 4`, as the gap asks, has a different parent from the one that she wrote.

### Bug 3, minor: an export can take the place of a linked draft that isn't there yet
**Input:** `ln -s real.txt d.txt`, with no real.txt. Run `tmp/main d.txt --export real.txt`, and
press e before the first save. It's the same with a link to claim-tree.txt, and no `--export`.

**Right:** "Not exported, as that would overwrite the draft", as it says after the first save.
NOTES.md says that an export never replaces the draft.

**Seen:** "Exported", and d.txt now holds the export. A claim that was typed just before can't be
saved, and goes to unsaved-claims.txt with exit code 1. No work is lost.

### For the owner to decide
README.md or NOTES.md allows for each of these. I tried them, and each could hurt.
- A limit in words passes with no gap: `all but one of the preceding claims`, `any preceding claim
  other than 2`, `any of the preceding claims from 1 to 2`. Adding a claim 2 turns the last two into
  `any of claims 1 or 3 other than 2` and `any of claims 1 or 3 from 1 to 2`. Should they be gaps?
- `claim 1 and claim 2` passes as alternatives, though it may mean both at once.
- A move can replace "any preceding claim" with numbers and not say so, since the bottom line reports
  a forward parent instead. That happens whenever the claim is moved up, or when
  any claim already points forward. Should it say both?
- "No gaps" is shown for a pin that was never introduced in `each pin`, `aforesaid pin` and `a [pad
  on the pin]`, and for `its end`. `each of two [pins]` counts as introducing them.
- In a file, a last claim that starts with `2)`, or with a page break before `2.`, is read as more of
  claim 1. It can then use claim 1's parts without citing it, and the count is "1 claim, no gaps".
- `--export` replaces any file but the open draft without asking, even another draft.
