# Patent Claim Drafter

A full-screen editor for patent claims. It follows every chain of parents, and finds parts that are
called "the" before they've been introduced, or that could mean two different things. It shows what
the claim inherits at the caret, and exports a claim tree with the gaps listed.

    stet build
    tmp/main clamp.txt                      # e exports to claim-tree.txt
    tmp/main clamp.txt --export tree.txt

The draft is plain text. It's created if it's missing, and saved as you type.

## Writing claims
Put each part's name in square brackets, and name a claim's parents as you would on paper. Only the
names in brackets are checked. Save this as clamp.txt to try it:

```text
1. A [clamp] comprising a [frame] and a [fixed jaw] on the [frame].
2. The [clamp] of claim 1, with a [spring].
3. The [clamp] of claim 1, with a [movable jaw].
4. The [clamp] of claim 2 or 3, wherein the [spring] presses the [jaw].
```

Tab then takes you to claim 4, which has two gaps:

```text
'the spring' hasn't been introduced along claims 1 → 3 → 4.
'the jaw' is ambiguous along claims 1 → 3 → 4: fixed jaw (claim 1) or movable jaw (claim 3).
```

| Write | To |
|-|-|
| `a [fixed jaw]`, `two [pins]`, `at least one [pad]`, `a plurality of [teeth]` | introduce a part |
| `[+grease]` | introduce one that takes no article |
| `the [jaw]`, `said [jaw]`, `each [pad]`, `the two [pins]` | refer to a part whose name ends that way |
| `of claim 1`, `of claim 2 or 3`, `of any of claims 1 to 3` | name the parent, or alternative parents |

## Keys
| Key | What it does |
|-|-|
| Up, Down, Home, End | choose a claim |
| Left, Right | move the caret |
| Enter | start or finish editing. While editing, Ctrl-J starts a new line and Ctrl-Z undoes typing |
| n, d | add a new claim, or one that depends on this one |
| -, + | move the claim up or down. The numbers that claims cite are rewritten to match |
| x | delete the claim |
| u, r | undo, redo |
| Tab | go to the next gap |
| Page Up, Page Down | scroll what's inherited |
| e, ?, q | export, help, quit |

## How sure it is
**Proved,** given each claim's parents and marked parts:
- A reference passes only if exactly one fitting part is introduced before it along every chain.
- When one is judged missing or ambiguous, the chain that's named is a real one, and has no fitting
  part or several.
- A parent is judged to point forward exactly when it's a later claim.
- Deleting is refused exactly when another claim cites the claim, or it's the only one.

**Checked on every move, addition and deletion:** each claim still cites the same claims, by their
new numbers. If that check ever failed, the change wouldn't be made.

**Only tested:** reading parents and parts from the text, finding loops, collecting the verdicts
into the list of gaps (against a model that lists every chain), that renumbering leaves your other
words alone, the inherited panel, the export, undo, the screen, and saving, including crashes, a
full disk and two editors on one file.
