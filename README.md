# Patent Claim Drafter

This is a full-screen terminal editor for drafting patent claims before you take them to an
attorney. A claim can build on other claims, which are its parents, and a part has to be introduced
with "a" before it's called "the". The editor follows every chain of parents, and finds parts that
haven't been introduced or that could mean two different things. It calls each such problem a gap.
It also shows what a claim inherits at the caret, and exports a claim tree with the gaps listed.

## From a draft to its export
Run these commands in the project's folder. They build the editor, write a draft of four claims and
open it. Each part's name is in square brackets, since only those names are checked.

```sh
stet build
cat > tmp/clamp.txt <<'END'
1. A [clamp] comprising a [frame] and a [fixed jaw] on the [frame].
2. The [clamp] of claim 1, with a [spring].
3. The [clamp] of claim 1, with a [movable jaw].
4. The [clamp] of claim 2 or 3, wherein the [spring] presses the [jaw].
END
tmp/main tmp/clamp.txt --export tmp/tree.txt
```

The screen says "4 claims, 2 gaps". Press Tab to go to claim 4 and read its gaps:

```text
'the spring' hasn't been introduced along claims 1 → 3 → 4.
'the jaw' is ambiguous along claims 1 → 3 → 4: fixed jaw (claim 1) or movable jaw (claim 3).
```

Press e to export, and then q to quit. The file tmp/tree.txt now holds this:

```text
4 claims, 2 gaps. Only the parts that the draft marks were checked.

CLAIM TREE

1. A clamp comprising a frame and a fixed jaw on the frame.
├─ 2. The clamp of claim 1, with a spring.
│  └─ 4. The clamp of claim 2 or 3, wherein the spring presses the j…  ✗ 2 gaps
└─ 3. The clamp of claim 1, with a movable jaw.
   └─ 4. (see above)

GAPS

Claim 4: 'the spring' hasn't been introduced along claims 1 → 3 → 4.
Claim 4: 'the jaw' is ambiguous along claims 1 → 3 → 4: fixed jaw (claim 1) or movable jaw (claim 3).

CLAIMS

1. A clamp comprising a frame and a fixed jaw on the frame.

2. The clamp of claim 1, with a spring.

3. The clamp of claim 1, with a movable jaw.

4. The clamp of claim 2 or 3, wherein the spring presses the jaw.
```

To mend the gaps, open the draft again, go to claim 4 and press Enter to edit it. Change
`claim 2 or 3` to `claim 2`, and the screen says "4 claims, no gaps".

## Writing claims
Put each part's name in brackets, and name a claim's parents as you would on paper.

| Write | To |
|-|-|
| `a [fixed jaw]`, `two [pins]`, `at least one [pad]`, `a plurality of [teeth]` | introduce a part |
| `[+grease]` | introduce one that takes no article |
| `the [jaw]`, `said [jaw]`, `each [pad]`, `the two [pins]` | refer to a part whose name ends that way |
| `the [bolt]` | refer to a `[T-bolt]` too, as one word can follow a hyphen |
| `the [-steps] of` | set aside words that name no part |
| `of claim 1`, `of claim 2 or 3`, `of any of claims 1 to 3` | name the parent, or alternative parents |
| `of any preceding claim`, `of any of the preceding claims`, `of one of the preceding claims` | name every claim before this one as an alternative parent |

A "the" or "said" that leads to no brackets is a gap, such as "'the swivel pad' isn't marked, so it
wasn't checked." If the words name no part, set them aside. They then neither introduce nor refer,
and are never a gap. So that your attorney sees them, they're counted, as in "3 claims, no gaps, 2
set aside", and the export lists them under SET ASIDE.

In claim 9, `any preceding claim` is checked as `any of claims 1 to 8` is. In claim 1 it's a gap. If
numbers come straight after, as in `any of the preceding claims 2 to 3`, they name the parents. Any
other "claim" with no number, as in `the preceding claim`, names no parent and is a gap.

A number that may or may not be a parent is in doubt, which is a gap too. It could be a quantity, as
in `of claim 1 and 4 pins`, or a list's label, as in `claim 4 and 2) a [wrench]`. Or it could be one
more parent, as in `claim 2 or preferably 4` and `claims 1; 2; 4`. To settle it, write `and claim 4`
for a parent, and `and four pins` or `and about 4 pins` for a quantity.

## Keys
| Key | What it does |
|-|-|
| Up, Down, Home, End | choose a claim |
| Left, Right | move the caret |
| Enter | start or finish editing. While editing, Ctrl-J starts a new line and Ctrl-Z undoes typing |
| m | mark each phrase in turn, as above |
| n, d | add a new claim, or one that depends on this one |
| -, + | move the claim up or down. The numbers that claims cite are rewritten to match |
| x | delete the claim |
| u, r | undo, redo |
| Tab | go to the next gap |
| Page Up, Page Down | scroll what's inherited |
| e, ?, q | export, help, quit |

d starts the new claim with its parent's first mark, as in `The [clamp] of claim 1`, if at most one
word comes before that mark and it isn't set aside. Otherwise it starts `The invention of claim 1`,
as it does after `An improved [+clamp]`.

### Changing the order
Moving, adding or deleting a claim never changes another claim's parents. A parent that now comes
later is flagged. You can't delete a claim that's a parent, and a change that could rewrite a number
in doubt, or change which claim it means, is refused until you settle that number.

If you add a claim above one that says `any preceding claim`, or move one past it, those words are
replaced by its parents' numbers, as in `any of claims 1, 2 or 4`, and the screen says so. Type them
again to take in the new claim.

### Marking a draft that has no brackets
Press m, and the editor highlights each phrase that may name a part, from the start of the selected
claim to the end of the draft. A phrase follows an article or a count in words. It takes in a size,
as in `a [1/4 inch bolt]` and `a [2 to 4 mm gap]`.

| While marking | What it does |
|-|-|
| Enter | put the highlighted words in brackets, and go on |
| - | set them aside, and go on |
| Tab | leave them, and go on |
| Left, Right | drop the last word, or add the next |
| u | take back the last mark since m, and offer its phrase again |
| Esc | stop |

## Files
The draft is plain text, and is saved as you type. If its file is missing, the first save creates
it. The export goes to claim-tree.txt, unless you name a file with `--export`.

If you've changed the draft, its file is checked again when the program ends. One that has been
deleted is written again. One that another program has changed is left alone, and your draft goes to
unsaved-claims.txt.

## Limits
The editor reads by simple rules, which NOTES.md gives, and knows no grammar. So "no gaps" doesn't
mean that a draft is sound.

### Parents
Make sure that each parent's number is colored. If one is missed, its chains aren't checked, and a
change of order doesn't keep it.
- A parent is missed, with no gap, if it's in words (`claim 2 or four`), comes after a linking word
  (`claim 2 or in particular 4`), or has no "or" or "and" before it (`claim 2, preferably 4`). So is
  one that looks like a quantity (`or preferably "4"`), or is part of a word (`or claim-4`).
- `claims 2 et seq.` and `claims 2 onward` name just claim 2, with no gap.
- A limit in words is ignored, with no gap, as in `any preceding claim other than 2`, `all but one
  of the preceding claims` and `any of the preceding claims from 1 to 2`. Such numbers aren't
  renumbered.
- Every cited claim is checked as an alternative, so a claim can't build on two at once, or leave
  one out. `a clamp of claim 1 and a vise of claim 3` and `claims 1 to 3 except claim 2` each get a
  gap that tells you to check the claim by hand, but `a kit of claim 1 and claim 3` passes.
- A label is taken for a parent if it has another sign (`and 2: a`), if a "(" is still open, or if
  it comes straight after "claim".
- A parent that ends a sentence is asked about (`claim 2 or 4. It's red`). Write `or claim 4`.
- Some quantities are asked about too (`claim 1 and weighing 2 kg`, and the 2 of `and measuring 2 x
  4 mm`), as few units are known. Write `about 2`.
- `claim four` and `claim no. 4` are gaps, but they don't hold up moving or deleting claim 4, and
  they aren't renumbered. Nor does `claims 2 to 6` protect claim 4, in a draft of five. So mend such
  gaps before you change the order.
- A move keeps cited numbers in rising order, so `claims 3 and 4 respectively` stays as it is when
  those two claims swap.

### Parts
- Of the words outside brackets, only "the" and "said" get a gap. So `each pin`, `aforesaid pin`,
  `its end`, the pin of `a [pad on the pin]` and the spring of `the [base] and spring` all pass
  unchecked.
- Counts aren't compared, so `the three [pins]` passes after `two [pins]`. `all four [legs]` and
  `each of two [pins]` are taken as introductions.
- Singular and plural are different names. `The [jaws]` doesn't fit two single jaws, and
  `each [tooth]` doesn't fit `a plurality of [teeth]`.
- `A [clamp] according to claim 1` makes a second clamp, so write `The [clamp]`.
- A numeral inside brackets is part of the name, and can hide an ambiguity: `the [jaw]` passes after
  `a [jaw]` and `a [movable jaw (14)]`. Put the numeral outside.
- `The invention`, which d may write, has a gap until you reword it or set it aside.

### Marking
- A phrase can run long, as "the jaw grips" and "the jaw 12 is steel" do. Left shortens it.
- It can stop short, as in "an axis of rotation". Right lengthens it, but never past punctuation, so
  type the brackets of "the user's hand" yourself.
- A size can't be told from a count. So "the 2 pins" becomes `the [2 pins]`, which doesn't fit
  `two [pins]`, and "an up to 4 mm gap" loses its size. Type those brackets yourself.
- A size is just more words of a name, so `the [1/2 inch bolt]` fits `a [1 1/2 inch bolt]`.
- An empty phrase, as in "the (upper) jaw", "a through hole", "a 30° chamfer", "a 1/4-inch bolt" and
  "the set of claim 1", isn't offered. Nor are words with no article, as in "with grease" and "its
  end", or after just a count in digits or above twelve, as in "2 pins".

### Files and the export
- A name's own first sign is lost from the export, with no gap, so `a [+5° face]` becomes "a 5°
  face". Write `a [++5° face]` to keep it.
- An export replaces any file but the open draft without asking, even another draft. It can take the
  open draft's place too, if that's a link to a file that isn't there yet. What you typed then goes
  to unsaved-claims.txt.
- A new export may be readable by everyone, even if only you can read the draft.
- In a file, a last claim that starts with `2)`, or has a page break before its `2.`, is read as
  more of the claim above, with no gap.
- SIGKILL or a power cut leaves no time for the last save, or the last check of the file.

## What's proved and what's only tested
`stet prove` checks the proofs, and `stet test --scripts` runs the tests. The proofs start from the
parents and the marked parts that were read from each claim. Most of that reading is only tested, so
the limits above apply to them too.

**These are proved, given what was read:**
- A reference has no gap only if exactly one fitting part is introduced before it along every chain.
  The exception is a claim with a chain that loops or reaches a missing claim. Exactly those claims
  get a gap that says that they weren't checked.
- A gap that calls a part missing or ambiguous is on that reference, and names a real chain, which
  has no fitting part or several. The parts that it lists are just the fitting ones on that chain.
- A parent is flagged as pointing forward exactly when it's a later claim.
- A mark that isn't an introduction, a reference or set aside is flagged.
- A claim is flagged for combining or limiting its parents exactly when two neighboring citations,
  with numbers or a wording such as "any preceding claim", aren't judged to be alternatives. How
  each pair is judged is only tested.
- The editor's list of gaps is always that of the draft as it stands.
- What a claim is found to inherit is every claim on any of its chains and no other, with all the
  parts that those introduce. Showing that in the panel is only tested.
- The links that are worked out for the exported tree put each claim under each parent that exists,
  and no other. Drawing them is only tested.
- A claim can't be deleted if another claim cites it, or it's the only one.
- A move, an addition or a deletion puts each claim that stays at its new number. It changes no text
  but a citation's numbers, the words between them, and a wording such as "any preceding claim".
  Telling those from a quantity or a label, and where that wording starts and ends, is only tested.

**These are proved of reading,** once the text is split into words:
- A name in brackets straight after "the", "said" or "each" is a reference, unless a minus sets it
  aside.
- Each "claim" or "claims" outside brackets is read as part of a citation, and each number that's
  read there is one that you wrote. What's read as a range within the draft names every claim
  between its ends.
- A claim that says "any preceding claim", "any of the preceding claims" or "one of the preceding
  claims", with no number straight after, has every claim before it as a parent. That's so even in
  "all but one of the preceding claims". No claim without those words is read that way.
- In a claim with no gaps, each "the" and "said" outside brackets leads to a mark that was checked
  or set aside, with no other article between. The exceptions are "the claim", "the preceding claim"
  and their plurals. It's only tested that nothing but a count or a group comes between, as in "the
  two [pins]".

**This is proved of marking:** a mark adds its two brackets and any minus around the span that it's
given, and changes nothing else in any claim. That this span is the highlighted words is only
tested.

**These are proved of files:**
- A save replaces only a file that's missing, or that holds what the editor remembers reading or
  writing. It writes only the draft, and counts as done only if the write succeeded.
- An export is written only after a check that its path isn't the draft's. That check misses a draft
  that's a link to a file that isn't there yet.
- The rescue file, unsaved-claims.txt, never replaces a file.
- Nothing but a save, an export or a rescue writes a file.
- When the screen closes, a draft that you've changed is found in its file, saved, put in a rescue
  file or printed, and one that you haven't isn't written. If no file can be written and the
  terminal has gone, printing doesn't keep it.

These stop at the calls to the system. Another program's write in the instant between the last check
and the save could still be lost. And no proof says that the program never panics.

**This is checked on every move, addition and deletion:** each claim still cites the same claims, by
their new numbers. If that check ever failed, the change wouldn't be made. It reads both texts as
the rest of the program does, so it can't notice a misreading. Each mark is checked in the same way,
to leave its claim's parents as they were.

**These are only tested:**
- The rest of reading is only tested: splitting the text, folding names, the counts and articles
  before a mark, which words are numbers, and which numbers after "claim" are parents. The tests
  build wordings from pieces whose meaning they know.
- Tests check where a phrase starts and stops, which ones m offers and with what size, and that no
  other "the" gets a gap.
- They check that a number in doubt is flagged, and that a move, an addition or a deletion that
  could touch it is refused.
- They compare the panel, its ticks, and which of the claim's own parts come before the caret, with
  a model that lists every chain.
- They read back the tree and the rest of the export, such as its list of what's set aside.
- They check the numbers that replace "any preceding claim", that you're told of them, and that it's
  left alone if they aren't needed.
- They cover the other kinds of gap, the words of each message, the subject that d starts with,
  undo, what each key does and the rest of the screen.
- They cover the file's format, knowing whether the draft has changed, and saving through crashes,
  signals, a full disk, two editors on one file, and a file that's replaced or deleted.
