# Reviews

Bugs 2, 4, 5 and 6 below have been fixed since, and so has bug 1, within the limits that README.md
gives. Bug 3 stands.

## 2027-01-09, at 07ee389

**Tried,** in the built program: about 100 wordings of citations and articles; moving, adding and
deleting around "any preceding claim"; tabs, control characters, accents and pastes; a file that's
replaced, cut short, linked or in a missing folder; signals and a closed terminal; paging through a
long inherited claim; and 200 claims of "any preceding claim", at about 90 ms a key. In a test that
isn't committed, 96,000 random claims were reordered or marked, and exported, with no panic.

Bugs 1 and 2 use this draft, with a claim 5 added:

    1. A [clamp] with a [base].
    2. The [clamp] of claim 1, with a [spring].
    3. The [clamp] of claim 2, with a [pad].
    4. The [clamp] of claim 1, with a [pin].

### Bug 1: a parent after an extra word is dropped, with no gap
**Input:** `5. The [clamp] of claim 2 or any one of 3 to 4, wherein the [spring] is steel.` It's the
same with `claims 2 to 3 inclusive or 4`, `claim 2 or preferably 4`, `claim 2 above or 4`, `claims 2
through and including 4` and `claim 2 or four`.

**Right:** claim 4 is a parent, so the spring is missing along 1 → 4 → 5 (the spec, and rule 1). Or
else there's a gap that asks about the number, as there is for `claim 2 or #4`. A change of order
keeps that parent, or is refused (rule 4). README.md allowed for misreadings, but NOTES.md lists
none of these, and no reader would take this 4 for a quantity.

**Seen:** "5 claims, no gaps". x on claim 4 deletes it, which leaves the last claim naming itself,
with "4 claims, no gaps". Or - on claim 4 moves it up, and the 4 stays, so `claim 2 or preferably 4`
now names the claim with the pad. `claims 2 to 3 inclusive or 4` becomes `claims 2 or 4 inclusive or
4`, and has lost the claim with the pin. The count is still "no gaps".

### Bug 2: of several numbers in doubt, only the first holds up a change
**Input:** `5. The [clamp] of claims 1; 2; 4, wherein the [base] is steel.`, or the same with `claim
1 (or 2 or 4)` or `claim 1 (or 2 to 4)`. Press - or x on claim 4, or n on claim 3.

**Right:** the change is refused, as it is with `claims 1; 4`. NOTES.md says that numbers written
this way are in doubt, and that one in doubt holds up any renumbering that could touch it (rule 4).

**Seen:** the only gap is "Is 2 a parent?", and each change is made. The 4 stays as it was, so it now
means the claim with the pad, claim 5 itself, or the new empty claim. Someone who then rewords it as
`claim 1, 2 or 4`, as the gap asks, has a different parent from the one that she wrote.

### Bug 3, minor: an export can take the place of a linked draft that isn't there yet
**Input:** `ln -s real.txt d.txt`, with no real.txt. Run `tmp/main d.txt --export real.txt`, and
press e before the first save. It's the same with a link to claim-tree.txt, and no `--export`.

**Right:** "Not exported, as that would overwrite the draft", as it says after the first save.
NOTES.md says that an export never replaces the draft.

**Seen:** "Exported", and d.txt now holds the export. A claim that was typed just before can't be
saved, and goes to unsaved-claims.txt with exit code 1. No work is lost.

### For the owner to decide
README.md or NOTES.md allows for each of these. I tried them, and each could hurt.
- A limit in words passes with no gap: `all but one of the preceding claims`, `any preceding claim
  other than 2`, `any of the preceding claims from 1 to 2`. Adding a claim 2 turns the last two into
  `any of claims 1 or 3 other than 2` and `any of claims 1 or 3 from 1 to 2`. Should they be gaps?
- `claim 1 and claim 2` passes as alternatives, though it may mean both at once.
- A move can replace "any preceding claim" with numbers and not say so, since the bottom line reports
  a forward parent instead. That happens whenever the claim is moved up, or when
  any claim already points forward. Should it say both?
- "No gaps" is shown for a pin that was never introduced in `each pin`, `aforesaid pin` and `a [pad
  on the pin]`, and for `its end`. `each of two [pins]` counts as introducing them.
- In a file, a last claim that starts with `2)`, or with a page break before `2.`, is read as more of
  claim 1. It can then use claim 1's parts without citing it, and the count is "1 claim, no gaps".
- `--export` replaces any file but the open draft without asking, even another draft.

## 2027-01-09, second review, at 8a6f051

The code is the same as above, so those three bugs stand. This review looked elsewhere.

**Tried,** in the built program: ordinary numbers that resemble a citation or a count, such as list
labels and sizes; marking unmarked drafts with m; citations with odd spaces and signs; clicks while
editing, the help, and long claims and messages; files in other encodings and layouts; and exports
to hard links, pipes, devices and folders. I also ran 500 sessions of 400 random keys, pastes,
clicks and resizes. None panicked, and undoing everything always gave back the file that was opened.

### Bug 4: a list's label is taken for a parent, and a move swaps it with the real one
**Input:** the four claims above, and then this one. Press - on claim 4.

    5. A [kit] comprising 1) the [clamp] of claim 4 and 2) a [wrench].

**Right:** `1) the [clamp] of claim 3 and 2) a [wrench]`, since reordering keeps a claim's parents
and its other words (the spec, and rule 4). Or else the 2 is in doubt and the move is refused, as it
is with `(1)` and `(2)`. NOTES.md takes a number after "and" for a parent, but a reader wouldn't take
this one so, and NOTES.md itself gives "2) a jaw" as a line that a claim can have.

**Seen:** `1) the [clamp] of claim 2 and 3) a [wrench]`, saved and exported with "5 claims, no gaps"
and no notice. The kit now has the clamp with the spring, where she wrote the one with the pin.
Moving the claim back gives `claim 2 and 4)`, which is still wrong. It's the same with n on claim 3,
with `claim 3, 2) a [wrench]` and n on claim 2, and with items on indented lines of their own that
start `1.` and `2.`. Even before a move, `2) a [wrench] for the [pin]` gets a false gap, along
1 → 2 → 5.

### Bug 5: m leaves a size out of a part's name, so a part that was never introduced passes
**Input:** this draft. Press m, and then Enter at each offer.

    1. A clamp with a 1/4 inch bolt.
    2. The clamp of claim 1, wherein the 3/8 inch bolt is steel.

**Right:** "'the 3/8 inch bolt' hasn't been introduced along claims 1 → 2" (the spec, and rule 1).
That's what it says if the brackets are typed by hand, and m gets `2.5 mm pin` and `3.5 mm pin`
right. README.md says that a phrase starts after a count, but "a 1/4 inch bolt" counts nothing, and
the limits that README.md lists don't have this one.

**Seen:** the marks are `a 1/4 [inch bolt]` and `the 3/8 [inch bolt]`, and the screen and the export
say "2 claims, no gaps". The highlight shows those words, but Left and Right move only its end, so
the size can't be taken in. It's the same with `a 30 degree chamfer` and `the 45 degree chamfer`.
It also gives a false gap: after `a 3 mm pin and a 5 mm pin`, marking `the 5 mm pin` gives "'the mm
pin' is ambiguous along claims 1 → 2: mm pin (claim 1) or mm pin (claim 1)."

### Bug 6, minor: d loses the plus of a name that starts with one
**Input:** a claim `A [++5 V rail].`, which is how to keep the plus in "+5 V rail". Press d on it.

**Right:** a dependent with no gap, whose subject is that part.

**Seen:** `The [+5 V rail] of claim …`, which names a "5 V rail", and has a gap.

### More of bug 1
The 4 is also dropped with no gap in `claim 2 or cl. 4`, `claim 2 or sub-claim 4` and `claim 2 or
claim-4`, and where the second "claim" has a soft hyphen or is hyphenated over two lines. `claims 2
et seq.` and `claims 2 onward` name just claim 2, with no gap.

### For the owner to decide
I tried each of these, and each could hurt.
- A citation that already has a gap doesn't protect the claim that it means. With `claim no. 4` or
  `claim four`, claim 4 can be moved or deleted, and the words stay. With `claims 2 to 6` in a draft
  of five, claim 4 can be deleted, and moving claim 2 down gives `claims 3 to 6`. Mending the gap
  afterward can give other parents than were meant. Should these hold up a change, as a doubt does?
- A sign that belongs to a name is left out of the export. `a [+5° face]` becomes "a 5° face", and
  `a [+/-1 mm slot]` becomes "a /-1 mm slot", with no gap.
- A move keeps a citation's numbers in rising order, so `the [pad] and the [pin] of claims 3 and 4
  respectively` stays as it is when those two claims swap.
- "No gaps" is shown for `the [base] and spring` with no spring, for `all four [legs]` with no legs,
  and for `the three [pins]` after `two [pins]`.
- A reference numeral inside the brackets hides an ambiguity: `the [jaw]` passes after `a [jaw]` and
  `a [movable jaw (14)]`.
- If only its owner can read the draft (mode 600), a new export can still be read by everyone (644).
