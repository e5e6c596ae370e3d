# Patent Claim Drafter

A full-screen editor for patent claims. It follows every chain of parents, and finds parts that are
called "the" before they've been introduced, or that could mean two different things. It shows what
the claim inherits at the caret, and exports a claim tree with the gaps listed.

    stet build
    tmp/main clamp.txt                      # e exports to claim-tree.txt
    tmp/main clamp.txt --export tree.txt

The draft is plain text. It's created if it's missing, and saved as you type. If you've changed it,
the file is checked again when the program ends. One that has been deleted is written again. One
that another program has changed is left alone, and your draft goes to unsaved-claims.txt. SIGKILL
or a power cut leaves no time for that check.

## Writing claims
Put each part's name in square brackets, and name a claim's parents as you would on paper. Only the
names in brackets are checked, so a "the" or "said" that leads to no brackets is a gap. Save this as
clamp.txt to try it:

```text
1. A [clamp] comprising a [frame] and a [fixed jaw] on the [frame].
2. The [clamp] of claim 1, with a [spring].
3. The [clamp] of claim 1, with a [movable jaw].
4. The [clamp] of claim 2 or 3, wherein the [spring] presses the [jaw].
```

Tab then takes you to claim 4, which has two gaps:

```text
'the spring' hasn't been introduced along claims 1 → 3 → 4.
'the jaw' is ambiguous along claims 1 → 3 → 4: fixed jaw (claim 1) or movable jaw (claim 3).
```

| Write | To |
|-|-|
| `a [fixed jaw]`, `two [pins]`, `at least one [pad]`, `a plurality of [teeth]` | introduce a part |
| `[+grease]` | introduce one that takes no article |
| `the [jaw]`, `said [jaw]`, `each [pad]`, `the two [pins]` | refer to a part whose name ends that way |
| `the [bolt]` | refer to a `[T-bolt]` too, as one word can follow a hyphen |
| `the [-steps] of` | set aside words that name no part |
| `of claim 1`, `of claim 2 or 3`, `of any of claims 1 to 3` | name the parent, or alternative parents |
| `of any preceding claim`, `of any of the preceding claims`, `of one of the preceding claims` | name every claim before this one as an alternative parent |

Words that are set aside neither introduce nor refer, and are never a gap. So that your attorney
sees them, they're counted, as in "3 claims, no gaps, 2 set aside", and the export lists them under
SET ASIDE.

In claim 9, `any preceding claim` is checked as `any of claims 1 to 8` is. In claim 1 it's a gap. If
numbers come straight after, as in `any of the preceding claims 2 to 3`, they name the parents. Any
other "claim" with no number, as in `the preceding claim`, is a gap.

A change of order never changes a claim's parents. So if you add a claim above one that says `any
preceding claim`, or move one past it, those words are replaced by its parents' numbers, as in `any
of claims 1, 2 or 4`, and the screen says so. Type them again to take in the new claim.

A number that could be a parent or a quantity, as in `of claim 1 and 4 pins`, is a gap. Until you
write `and claim 4` or `and four pins`, a change of order that could rewrite it, or change which
claim it means, is refused. These are in doubt too:
- A citation's later number that could be a list's label, as in `claim 4 and 2) a [wrench]`. That's
  one before a ")" that closes no "(", or before a period with more words after it.
- A number further on, as in `claim 2 or preferably 4` and `claims 1; 2; 4`. A citation is read on
  from its last parent to the next square bracket, article, citation, "about", or linking word other
  than "to" and "through". There, each number in digits that comes after "or", "and" or another
  number in doubt is in doubt, unless it's part of a quantity before a unit or a marked part.

Both are simple rules, which know no grammar:
- A parent is missed, with no gap, if it's in words (`claim 2 or four`), comes after a linking word
  (`claim 2 or in particular 4`), or has no "or" or "and" before it (`claim 2, preferably 4`). So is
  one that looks like a quantity (`or preferably "4"`), or is part of a word (`or claim-4`).
- A label is taken for a parent if it has another sign (`and 2: a`), if a "(" is still open, or if
  it comes straight after "claim".
- A parent that ends a sentence is asked about (`claim 2 or 4. It's red`). Write `or claim 4`.
- So are some quantities (`claim 1 and weighing 2 kg`, and the 2 of `and measuring 2 x 4 mm`). Write
  `about 2`. The only units are mm, cm, inch, inches, degrees, percent, Nm, psi, %, °, and the signs
  for feet and inches.

Every cited claim is checked as an alternative, so a claim can't build on two at once, or leave one
out. `a clamp of claim 1 and a vise of claim 3` and `claims 1 to 3 except claim 2` each get a gap
that tells you to check the claim by hand. That goes by the words between two citations of different
claims. There's no such gap if the first of them is "or", or if they're only "and" and "or", so
`a kit of claim 1 and claim 3` passes as alternatives.

## Parts that you haven't marked
A phrase follows each article (a, an, another, the, said, each) and each count in words, outside
brackets. It starts after any count or group, as in "the two pins" and "a plurality of teeth". It
stops before punctuation, a bracket, a citation, an article, "of", "and", "or" or a common linking
word, such as "is" or "with". Each "the" or "said" that isn't a mark's article gets a gap:

```text
'the swivel pad' isn't marked, so it wasn't checked.
```

The exceptions are "the claim", "the preceding claim" and their plurals, and a phrase that runs into
a mark that's already flagged as unclear, as in `the upper [jaw]`.

Press m to be offered each phrase in turn, from the start of the selected claim to the end of the
draft. It passes over those exceptions, and empty phrases.

Digits may be a size, so a count in digits is offered with the phrase that follows it, as in
`a [1/4 inch bolt]` and `a [2 to 4 mm gap]`. Left keeps that count and at least one word. A count
with a bound stays outside, as in `the at least 2 [pins]`.

| While marking | What it does |
|-|-|
| Enter | put the highlighted words in brackets, and go on |
| - | set them aside, and go on |
| Tab | leave them, and go on |
| Left, Right | drop the last word, or add the next |
| u | take back the last mark since m, and offer its phrase again |
| Esc | stop |

This is a simple rule, which knows no grammar:
- A phrase can run long, as "the jaw grips" does. So does "the jaw 12 is steel", since a linking
  word straight after a number, a count or "the" doesn't stop it. Left shortens it.
- It can stop short, as in "an axis of rotation". Right lengthens it, but never past punctuation, so
  type the brackets of "the user's hand" yourself.
- It can't tell a size from a count. So "the 2 pins" becomes `the [2 pins]`, which doesn't fit
  `two [pins]`, and "an up to 4 mm gap" loses its size. Type those brackets yourself.
- A size is just more words of a name, so `the [1/2 inch bolt]` fits `a [1 1/2 inch bolt]`.
- An empty phrase, as in "the (upper) jaw", "a through hole", "a 30° chamfer", "a 1/4-inch bolt" and
  "the set of claim 1", isn't offered. Nor are words with no article, as in "with grease" and "its
  end", or after just a count in digits or above twelve, as in "2 pins".
- Only "the" and "said" get the gap. An unmarked "each pin" or "its end" passes unchecked.

## Keys
| Key | What it does |
|-|-|
| Up, Down, Home, End | choose a claim |
| Left, Right | move the caret |
| Enter | start or finish editing. While editing, Ctrl-J starts a new line and Ctrl-Z undoes typing |
| m | mark each phrase in turn, as above |
| n, d | add a new claim, or one that depends on this one |
| -, + | move the claim up or down. The numbers that claims cite are rewritten to match |
| x | delete the claim |
| u, r | undo, redo |
| Tab | go to the next gap |
| Page Up, Page Down | scroll what's inherited |
| e, ?, q | export, help, quit |

d starts the new claim with its parent's first mark, as in `The [clamp] of claim 1`, if at most one
word comes before that mark and it isn't set aside. Otherwise it starts `The invention of claim 1`,
as it does after `An improved [+clamp]`.

## How sure it is
The proofs start from the parents and the marked parts that were read from each claim, and most of
that reading is only tested. A parent can be missed with no gap, as the 4 is in `claim 2,
preferably 4`. Its chains then aren't checked, and a change of order doesn't keep it. So make sure
that each parent's number is colored. The limits above, NOTES.md and REVIEWS.md have the known
misreadings.

**Proved, given what was read:**
- A reference has no gap only if exactly one fitting part is introduced before it along every chain.
  The exception is a claim with a chain that loops or reaches a missing claim. Exactly those claims
  get a gap that says that they weren't checked.
- A gap that calls a part missing or ambiguous is on that reference, and names a real chain, which
  has no fitting part or several. The parts that it lists are just the fitting ones on that chain.
- A parent is flagged as pointing forward exactly when it's a later claim.
- A mark that isn't an introduction, a reference or set aside is flagged.
- A claim is flagged for combining or limiting its parents exactly when two neighboring citations,
  with numbers or a wording such as "any preceding claim", aren't judged to be alternatives. How
  each pair is judged is only tested.
- The editor's list of gaps is always that of the draft as it stands.
- What a claim is found to inherit is every claim on any of its chains and no other, with all the
  parts that those introduce. Showing that in the panel is only tested.
- The links that are worked out for the exported tree put each claim under each parent that exists,
  and no other. Drawing them is only tested.
- A claim can't be deleted if another claim cites it, or it's the only one.
- A move, an addition or a deletion puts each claim that stays at its new number. It changes no text
  but a citation's numbers, the words between them, and a wording such as "any preceding claim".
  Telling those from a quantity or a label, and where that wording starts and ends, is only tested.

**Proved of reading,** once the text is split into words:
- A name in brackets straight after "the", "said" or "each" is a reference, unless a minus sets it
  aside.
- Each "claim" or "claims" outside brackets is read as part of a citation, and each number that's
  read there is one that you wrote. What's read as a range within the draft names every claim
  between its ends.
- A claim that says "any preceding claim", "any of the preceding claims" or "one of the preceding
  claims", with no number straight after, has every claim before it as a parent. That's so even in
  "all but one of the preceding claims". No claim without those words is read that way.
- In a claim with no gaps, each "the" and "said" outside brackets leads to a mark that was checked
  or set aside, with no other article between. The exceptions are "the claim", "the preceding claim"
  and their plurals. It's only tested that nothing but a count or a group comes between, as in "the
  two [pins]".

**Proved of marking:** a mark adds its two brackets and any minus around the span that it's given,
and changes nothing else in any claim. That this span is the highlighted words is only tested.

**Proved of files:**
- A save replaces only a file that's missing, or that holds what the editor remembers reading or
  writing. It writes only the draft, and counts as done only if the write succeeded.
- An export is written only after a check that its path isn't the draft's. That check misses a draft
  that's a link to a file that isn't there yet.
- The rescue file, unsaved-claims.txt, never replaces a file.
- Nothing but a save, an export or a rescue writes a file.
- When the screen closes, a draft that you've changed is found in its file, saved, put in a rescue
  file or printed, and one that you haven't isn't written. If no file can be written and the
  terminal has gone, printing doesn't keep it.

These stop at the calls to the system. Another program's write in the instant between the last check
and the save could still be lost. And no proof says that the program never panics.

**Checked on every move, addition and deletion:** each claim still cites the same claims, by their
new numbers. If that check ever failed, the change wouldn't be made. It reads both texts as the rest
of the program does, so it can't notice a misreading. Each mark is checked in the same way, to leave
its claim's parents as they were.

**Only tested:**
- The rest of reading: splitting the text, folding names, the counts and articles before a mark, and
  which numbers after "claim" are parents. The tests build wordings from pieces whose meaning they
  know.
- Where a phrase starts and stops, which ones m offers and with what size, and that no other "the"
  gets a gap.
- Flagging a number that's in doubt, and refusing a move, an addition or a deletion that could touch
  it.
- Drawing the panel, its ticks, and which of the claim's own parts come before the caret, against a
  model that lists every chain.
- Drawing the tree and writing the rest of the export, such as its list of what's set aside. The
  tests read it back.
- The numbers that replace "any preceding claim", that you're told of them, and that it's left alone
  if they aren't needed.
- The other kinds of gap, the words of each message, the subject that d starts with, undo, the keys
  and the rest of the screen.
- The file's format, knowing whether the draft has changed, and saving through crashes, signals, a
  full disk, two editors on one file, and a file that's replaced or deleted.
