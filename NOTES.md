# Notes

## Open questions about the spec
None.

## Rules that must always hold
1. A part that I call "the" passes only if it's introduced earlier along every chain of parents.
2. If two parts along one chain fit what I called "the", I'm told that it's ambiguous, hyphen or not.
3. When I'm told that a part is missing or ambiguous, it really is, along the chain that I'm shown.
4. Moving, adding or deleting a claim never changes which claims the others build on, or any of my
   other words. If that would rest on a number that's in doubt, it's refused.
5. Every parent that points forward is flagged.
6. The export has every claim, under each of its parents, and every gap.
7. Work that I typed is in a file when the program ends, wherever one can be written, and nobody
   else's changes are overwritten.
8. The panel shows everything that's inherited at the caret, and nothing else: the wording and the
   parts of every claim on any chain, and this claim's parts before the caret. A part has a tick
   only if calling it "the" there would pass.
9. A claim that combines or limits its parents, by the rule below, is never shown as having no gaps.
10. In a claim with no gaps, every "the" and "said" outside brackets leads to a part that passed, to
    words that the export lists as set aside, or to a citation.
11. Marking adds only brackets and a minus, around just the words that I was shown. It never changes
    my words, or any claim's parents.
12. A claim that says "any preceding claim", "any of the preceding claims" or "one of the preceding
    claims", with no number straight after, is checked along every chain through every claim before
    it.
13. A number that's in doubt has a gap, and no move, addition or deletion rewrites it or changes
    which claim it would mean.
14. Whenever numbers replace "any preceding claim", I'm told.

## Other rules that a user would notice
- Case, spacing, invisible characters and the style of a hyphen or an apostrophe don't count in a
  name, but singular and plural are different names.
- A part fits a reference if its name ends with the reference's words. An exact name doesn't win
  over a longer one, so "the jaw" is ambiguous after "a jaw" and "a fixed jaw".
- A reference of one word also fits a name whose last word ends with a hyphen and that word. So "the
  bolt" and "the T-bolt" fit "a drop-in-T-bolt", but "the return valve" doesn't fit "a non-return
  valve". A dash or a slash isn't a hyphen.
- Introducing the same name twice along a chain makes two parts, so a reference to it is ambiguous.
- Parts from different alternatives aren't ambiguous. If claim 2 adds a coil spring and claim 3 a
  leaf spring, "the spring" passes in a claim of "claim 2 or 3", since each chain has just one.
- A parent that points forward still passes its parts down: "earlier" is read along the chain, and
  not down the page.
- A mark that has no article or count right before it, as in "the upper [jaw]", is a gap of its own,
  and neither introduces nor refers. So is one that only looks new, as in "these two [pins]", "the
  M6 x 20 [screw]" and "the hard grade A [bolt]".
- A phrase that starts with "the" lasts until a mark or a common linking word, such as "has" or
  "with". So "the base carries two [pins]" is a gap too. A plus, as in "[+pins]", settles any such
  mark as new, even in "the same [+grease]".
- A count can have a bound, a range or a group, as in "the at most two [pins]", "the 2 to 4 [pins]"
  and "the set of two [pins]". Each of those is a reference, and so is "the [+grease]".
- An empty claim, and a bracket with no partner or no name, are gaps. "[-]" has no name. The "the"
  of "the []" gets no second gap.
- Only a plain minus straight after the bracket sets words aside. "[+-5 V rail]" is a part.
- A mark that's set aside or has a plus isn't unclear, so in "the upper [-face]" and "the same
  [+grease]" the words before it are a gap, as they aren't marked.
- The gap for an unmarked phrase underlines its "the" or "said". It's there even where a chain
  loops. It doesn't hold up renumbering, and the claim's dependents don't inherit it.
- "Said claim 1" has that gap, though "the claim 1" doesn't.
- A linking word straight after "the" or a count doesn't end a phrase. So "the through hole" is one
  phrase, and so is "the jaw 12 is steel".
- In a phrase, a number is a word, and any sign is punctuation, even an apostrophe. An accent, an
  invisible character or a hyphen of any style doesn't split a word.
- Every number after "claim" or "claims" is an alternative parent, even if they're joined by "and".
  But in "claim 1, 2 pins", "claims 1 to 3, 2 pins" and "claim 1 and 2 [pins]", the 2 is a count.
  So it is in "claim 1, 1/2 inch" and "claim 1 to 2 Nm". Before a word such as "wherein" or "or
  claim", it's a parent, as it is in "claim 1 or 2 pins". What was read as a citation is colored.
- "Claim 1 to claim 3" is a range, as is one with "up to" or any kind of dash. "&" and "/" join
  alternatives.
- A number that could be a parent or a quantity is in doubt, which is a gap: "claim 1, 2 pins",
  "claim 1, 2 mounted on", "claims 1; 2", "claim 1 (or 2)" and "claim 1 or2".
- A citation's later number is a list's label if the next thing after it is a ")" that closes no
  "(", or a period with more words anywhere after that. A number or a mark counts as a word. A label
  is in doubt, and isn't a parent.
- A number straight after "claim" is never a label. So if the range in "claim 1 to claim 3) a" is
  spelled out, it keeps that word, as in "claim 1, 2 or claim 4) a".
- In reading on from a citation's last parent, as README.md describes, a linking word straight after
  that parent ends the stretch. One straight after any other number doesn't, as in a phrase. The
  stretch follows "any preceding claim" too, but not a "claim" that has no number.
- A quantity in that stretch is anything that can count a part, or a measurement such as "1 1/2" or
  "2 through 4.5". A number that has lost a space, as in "or4", is still a number.
- A citation's gap names each number in doubt once, however often it's written.
- A number in doubt holds up any renumbering that could touch it or its citation. With "claim 1 and
  4 pins", a move, an addition or a deletion at or above claim 4 is refused until it's reworded.
- Two neighboring citations that have numbers are fine if they name the same claims, or the first
  word between them is "or", or there's nothing between them but punctuation, "and" and "or".
  Otherwise the claim combines or limits its parents. That's one gap, at the second citation of the
  first such pair. It doesn't hold up renumbering, and the claim's dependents don't inherit it.
- For that rule, a number or a marked part is a word, and any sign is punctuation, even "+". A
  "claim" that gets the gap for having no number is just words between its neighbors.
- Each wording of rule 12 is a citation from its first word, which in "any one of the preceding
  claims" is "any". Next to another citation it counts as one with numbers. In claim 1 it names no
  parent, and is a gap.
- If a number comes straight after such a wording, just the numbers are read, so one in words, as in
  "any of the preceding claims two to four", names no parent and is a gap.
- A number a little further on is in doubt if, after "claims 1 to 8", it would be in doubt or a
  parent. So it is in "any preceding claim, 2 pins" and "any of the preceding claims, 2 or 3". That
  holds up any renumbering at or above its claim.
- Such a wording stays as it is for as long as the same claims come before it. Otherwise it's given
  numbers. It keeps its "any" or "one", as in "one of claims 1 to 3", but with just one parent it
  becomes "claim 1". Undo brings the wording back, and moving the claim back doesn't.
- The bottom of the screen tells of those numbers until the next key, and does so again on a redo.
  If the move also has a forward parent to report, that's told below, on as many rows as it takes.
- If numbers can't keep its parents, the move or the addition is refused. So a claim 1 that says
  "any preceding claim" stays first until it's reworded. It's refused too if the last number would
  be a label, as in "any preceding claim. It's red".
- Any other "claim" with no number, as in "the preceding claim", is a gap and names no parent.
- If a chain loops, or reaches a claim that doesn't exist, the references in the claims on it aren't
  judged. Each of those claims gets a gap that says so.
- A range whose claims stop being neighbors is spelled out, so "1 to 3" may become "1, 2 or 4".
- A claim that's another's parent can't be deleted.
- A new claim goes after the selected one. A new dependent goes after those that already build on
  it.
- When d counts the words before a mark, only spaces divide them, and signs alone aren't a word.
- Tab visits each gap, even where several are at one place. The panel grows for a long message.
- Editing lasts until Enter, Esc or a click on another claim. Tab carries it on to the next gap.
- Phrases that start at one place, as after "the" and "two" in "the two pins", are offered once. One
  that starts inside another is offered next, unless it has been put in brackets with that one.
- m leaves a count outside if any of it is in words, as in "the two to 4 pins" and "the 2 or more
  pins". A size after another count, as in "two 1/4 inch bolts", is offered whole, and so is one
  with a decimal point. Left keeps a word after each.
- While I mark, Page Up and Page Down scroll the panel, Ctrl-C quits, and a click on another claim
  stops the marking. When it stops, I'm left at the last phrase that was offered.
- Each mark is one step to undo, and r can bring back one that u took back while I was marking.
- What's typed in one visit to a claim is one step to undo. Undo doesn't outlast the program.
- The file's claims have to be numbered 1, 2, 3 and so on, or it's refused and left alone. A
  claim starts at the left edge, with its number and a period. Any other line, such as "2) a jaw" or
  an indented one, is more of the claim above.
- If a save fails, or another program has changed the file, the screen says NOT SAVED and editing
  goes on. If that lasts until the end, the draft goes to unsaved-claims.txt in the working folder,
  or if that's taken to unsaved-claims-2.txt and so on. It's printed if the file can't be written.
  Either way the exit code is 1, unless a signal ended the program.
- Another program's change is noticed at the next save, or at the end. Once a change of mine has
  been saved, even one that I then undid, a missing file is written again at the end. A file that
  differs by so much as a byte is left alone, and my draft goes where an unsaved one does.
- If I changed nothing, nothing is written at the end. An export isn't a change.
- An export replaces the last one, but never the draft.
