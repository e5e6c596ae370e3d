# Notes

## Open questions about the spec
None.

## Rules that must always hold
1. A part that I call "the" passes only if it's introduced earlier along every chain of parents.
2. If two parts along one chain fit what I called "the", I'm told that it's ambiguous, hyphen or not.
3. When I'm told that a part is missing or ambiguous, it really is, along the chain that I'm shown.
4. Moving, adding or deleting a claim never changes which claims the others build on, or any of my
   other words. A number that's in doubt has a gap, and a change that would rest on it, rewrite it
   or alter which claim it would mean is refused.
5. Every parent that points forward is flagged.
6. The export has every claim, under each of its parents, and every gap.
7. Work that I typed is in a file when the program ends, wherever one can be written, and nobody
   else's changes are overwritten.
8. The panel shows everything that's inherited at the caret, and nothing else: the wording and the
   parts of every claim on any chain, and this claim's parts before the caret. A part has a tick
   only if calling it "the" there would pass.
9. A claim that combines or limits its parents, by the rule below, is never shown as having no gaps.
10. In a claim with no gaps, every "the" and "said" outside brackets leads to a part that passed, to
    words that the export lists as set aside, or to a citation.
11. Marking adds only brackets and a minus, around just the words that I was shown. It never changes
    my words, or any claim's parents.
12. A claim that says "any preceding claim", "any of the preceding claims" or "one of the preceding
    claims", with no number straight after, is checked along every chain through every claim before
    it.
13. Whenever numbers replace "any preceding claim", I'm told.

## Other rules that a user would notice
### Names and marks
- Case, spacing, invisible characters and the style of a hyphen or an apostrophe don't count in a
  name.
- A reference of one word fits after a hyphen, so "the bolt" and "the T-bolt" fit "a
  drop-in-T-bolt", but "the return valve" doesn't fit "a non-return valve". A dash or a slash isn't
  a hyphen.
- An exact name doesn't win over a longer one, so "the jaw" is ambiguous after "a jaw" and "a fixed
  jaw". It is after "a jaw" twice, too. Parts from different alternatives aren't ambiguous, since
  each chain has just one.
- A mark that has no article or count right before it, as in "the upper [jaw]", is unclear. That's a
  gap, and it neither introduces nor refers. So is one that only looks new, as in "these two
  [pins]", "the M6 x 20 [screw]", "the hard grade A [bolt]" and "the base carries two [pins]", since
  a phrase that starts with "the" lasts until a mark or a linking word, such as "has" or "with".
- A mark with a plus or a minus is never unclear. A plus settles it as new, even in "the same
  [+grease]", but "the [+grease]" is a reference. Only the sign straight after the bracket counts,
  and only a plain minus sets words aside, so "[+-5 V rail]" is a part.
- A count can have a bound, a range or a group, as in "the at most two [pins]", "the 2 to 4 [pins]"
  and "the set of two [pins]". Its range can have a typed hyphen or an en dash, but no other dash.
- An empty claim, and a bracket with no partner or no name, are gaps. "[-]" has no name. The "the"
  of "the []" gets no second gap.

### Phrases
- A phrase follows each article (a, an, another, the, said, each) and each count in words, outside
  brackets. It starts after any count or group. It stops before punctuation, a bracket, a citation,
  an article, "of", "and", "or" or a linking word, but a linking word straight after "the", a number
  or a count doesn't stop it, as in "the through hole".
- In a phrase, a number is a word, and any sign is punctuation, even an apostrophe. An accent, an
  invisible character or a hyphen of any style doesn't split a word.
- "The claim", "the preceding claim", their plurals, and a phrase that runs into an unclear mark get
  no gap for being unmarked, and m passes over them. "Said claim 1", "the upper [-face]" and "the
  same [+grease]" do get it.
- That gap underlines the "the" or "said", and is there even where a chain loops. It doesn't hold up
  renumbering, and the claim's dependents don't inherit it.
- Phrases that start at one place, as after "the" and "two" in "the two pins", are offered once. One
  that starts inside another is offered next, unless it has been put in brackets with that one.
- m offers a count with its phrase if it's all in digits and has no bound, so not in "the at least 2
  pins", "the two to 4 pins" or "the 2 or more pins". A size after another count, as in "two 1/4
  inch bolts", is offered whole, and so is a decimal. Left keeps a size and at least one word.

### Parents
- Every number after "claim" or "claims" is an alternative parent, even if they're joined by "and",
  "&" or "/". "Claim 1 to claim 3" is a range, as is one with "up to" or any kind of dash. What was
  read as a citation is colored.
- But the 2 is a quantity in "claim 1, 2 pins", "claims 1 to 3, 2 pins", "claim 1 and 2 [pins]",
  "claim 1, 1/2 inch" and "claim 1 to 2 Nm". Before "wherein", "adapted to", "or claim" and the
  like it's a parent, as it is in "claim 1 or 2 pins". The only units are mm, cm, inch, inches,
  degrees, percent, Nm, psi, %, °, and the signs for feet and inches.
- A number is in doubt in four ways, and a citation's gap names each such number once:
  1. It's a list's label, and so no parent. That's a citation's last number, if it isn't straight
     after "claim", and the next thing is a ")" that closes no "(", or a period with a word, a
     number or a mark anywhere after it.
  2. It could be a parent or a quantity, as in "claim 1, 2 pins" and "claim 1, 2 mounted on". After
     a wording of rule 12, so is one that would be a parent or in doubt after "claim 1", as in "any
     of the preceding claims, 2 or 3".
  3. It's just after the citation, as in "claims 1; 2" and "claim 1 (or 2)". A number that has lost
     a space, as in "or2" and "claim2", is still a number.
  4. It's in digits further on, after "or", "and" or another number in doubt. That stretch runs from
     the last parent, or from a wording of rule 12, to the next square bracket, article, citation,
     "about", or linking word other than "to" and "through". A linking word straight after any
     number but that parent doesn't end it. Before a unit or a mark, a count or a measurement, such
     as "1 1/2" or "2 through 4.5", is left out. A "claim" that has no number has no such stretch.
- A claim combines or limits its parents if two neighboring citations name different claims, unless
  the first word between them is "or", or there's nothing between them but punctuation, "and" and
  "or". Here a number, a mark and a "claim" with no number are words, and any sign is punctuation,
  even "+". It's one gap, at the second citation of the first such pair. It doesn't hold up
  renumbering, and the claim's dependents don't inherit it.
- A wording of rule 12 is a citation from its first word, which in "any one of the preceding claims"
  is "any". Next to another citation it counts as one with numbers. With a number in words straight
  after it, as in "any of the preceding claims two to four", it names no parent and is a gap.
- A parent that points forward still passes its parts down: "earlier" is read along the chain, and
  not down the page.
- If a chain loops, or reaches a claim that doesn't exist, the references in the claims on it aren't
  judged. Each of those claims gets a gap that says so.

### Changing the order
- A number in doubt holds up any change at or above that number or a parent in its citation, unless
  its own claim is the one deleted. So with "claim 1 and 4 pins", claims 1 to 4 stay where they are.
  After a wording of rule 12, it also holds up any change at or above its own claim.
- A range whose claims stop being neighbors is spelled out, so "1 to 3" may become "1, 2 or 4". So
  that it makes no label, "claim 1 to claim 3) a" becomes "claim 1, 2 or claim 4) a".
- A wording of rule 12 stays for as long as the same claims come before it. When it's given numbers
  it keeps its "any" or "one", as in "one of claims 1 to 3", but with just one parent it becomes
  "claim 1". Undo brings the wording back, and moving the claim back doesn't.
- The bottom of the screen tells of those numbers until the next key, and does so again on a redo.
  If the move also has a forward parent to report, that's told below, on as many rows as it takes.
- If numbers can't keep its parents, the move or the addition is refused. So a claim 1 that says
  "any preceding claim" stays first until it's reworded. It's refused too if the last number would
  be a label, as in "any preceding claim. It's red".
- A new claim goes after the selected one. A new dependent goes after those that already build on
  it. When d counts the words before a mark, only spaces divide them, and signs alone aren't a word.

### Keys
- When I'm not editing or marking, Shift-Up works as - does, Shift-Down and = as + does, and Ctrl-Z
  as u does.
- Esc, Enter, ? and q each close the help, and do nothing else.
- Tab visits each gap, even where several are at one place. The panel grows for a long message.
- Editing lasts until Enter, Esc or a click on another claim. Tab carries it on to the next gap.
- While I mark, Page Up and Page Down scroll the panel, Ctrl-C quits, and a click on another claim
  stops the marking. When it stops, I'm left at the last phrase that was offered.
- Each mark is one step to undo, as is all that's typed in one visit to a claim. r can bring back a
  mark that u took back while I was marking. Undo doesn't outlast the program.

### Files
- The file's claims have to be numbered 1, 2, 3 and so on, or it's refused and left alone. A
  claim starts at the left edge, with its number and a period. Any other line, such as "2) a jaw" or
  an indented one, is more of the claim above.
- If a save fails, or another program has changed the file, the screen says NOT SAVED and editing
  goes on. If that lasts until the end, the draft goes to unsaved-claims.txt in the working folder,
  or if that's taken to unsaved-claims-2.txt and so on. It's printed if the file can't be written.
  Either way the exit code is 1, unless a signal ended the program.
- Another program's change is noticed at the next save, or at the end. Once a change of mine has
  been saved, even one that I then undid, a missing file is written again at the end. A file that
  differs by so much as a byte is left alone, and my draft goes where an unsaved one does.
- If I changed nothing, nothing is written at the end. An export isn't a change.
