# Notes

## Open questions about the spec
- **Does a parent that points forward still pass its parts down?** Here it does: "earlier" is read
  along the chain, and not down the page. So moving a claim raises one flag, on the parent, and the
  verdicts on its parts stay as they were.
- **Are two parts ambiguous if they come from different alternatives?** Here they aren't. If claim 2
  adds a coil spring and claim 3 a leaf spring, "the spring" passes in a claim of "claim 2 or 3",
  since each chain has just one.
- **When does a part "fit" a reference?** Here, when its name ends with the reference's words. "The
  jaw" fits "a jaw" and "a fixed jaw", and an exact match doesn't win over a longer name.

## Rules that must always hold
1. A part that I call "the" passes only if it's introduced earlier along every chain of parents.
2. If two parts along one chain fit what I called "the", I'm told that it's ambiguous.
3. When I'm told that a part is missing or ambiguous, it really is, along the chain that I'm shown.
4. Moving, adding or deleting a claim never changes which claims the others build on, or any of my
   other words.
5. Every parent that points forward is flagged.
6. The export has every claim and every gap.
7. My draft is never lost, and never overwrites somebody else's changes.
