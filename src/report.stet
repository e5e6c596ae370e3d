// The export: the claim tree, the gaps, the words that were set aside, and the claims as they'd be
// read, with no brackets.
import unicode
import ./chains { Outline }
import ./draft { Draft }
import ./draft_file
import ./edits { Edit }
import ./parts { Mention }
import ./review { Review }

const excerpt_columns = 60

pub fn write(draft: Draft) -> Text {
  checked = Review.new(draft)
  texts = List.filled_by(
    draft.count(),
    at => without_marks(draft.texts[at], checked.outlines[at].mentions),
  )
  var sections: List<Text> = [
    "{checked.summary()}. Only the parts that the draft marks were checked.\n",
    "CLAIM TREE\n\n{tree(checked, texts)}",
    "GAPS\n\n{gap_list(checked)}",
  ]
  aside = set_aside_list(checked)
  if not aside.is_empty() { sections.push("SET ASIDE\n\n{aside}") }
  sections.push("CLAIMS\n\n{draft_file.write(Draft.of(texts))}")
  sections.join("\n")
}

fn without_marks(text: Str, mentions: [Mention]) -> Text {
  edits.apply(text, mentions.map(each => Edit {
    span: each.span,
    text: each.without_brackets(text),
  }))
}

fn gap_list(checked: Review) -> Text {
  var lines = ""
  for at, found in checked.gaps {
    for gap in found { lines.add("Claim {at + 1}: {gap.problem.message()}\n") }
  }

  if lines.is_empty() { "None.\n" } else { lines }
}

fn set_aside_list(checked: Review) -> Text {
  var lines = ""
  for at, outline in checked.outlines {
    for mention in outline.mentions {
      if mention.role is :set_aside { lines.add("Claim {at + 1}: {mention.label}\n") }
    }
  }

  lines
}

// `titles` and `dependents` have an item for each claim.
type Tree {
  titles: List<Text>,
  dependents: List<List<Int>>,
  drawn: Set<Int> = Set(),
  lines: Text = "",
}

fn tree(checked: Review, texts: [Text]) -> Text {
  var tree = Tree {
    titles: List.filled_by(texts.size, at => title(texts[at], checked.gaps[at].size)),
    dependents: dependents_of(checked.outlines),
  }

  for at, outline in checked.outlines {
    if outline.parents.is_empty() { tree.draw(at + 1, branch: "", indent: "") }
  }

  if tree.drawn.size < texts.size { tree.lines.add("Not connected to an independent claim:\n") }
  for number in 1..=texts.size {
    if not tree.drawn.has(number) { tree.draw(number, branch: "", indent: "") }
  }

  tree.lines
}

// Returns the claims that hang under each claim.
fn dependents_of(claims: [Outline]) -> List<List<Int>> {
  claim result.size == claims.size
  claim every parent in 1..=claims.size {
    every number: Int {
      result[parent - 1].has(number) == chains.parents_of(claims, number).has(parent)
    }
  }

  var dependents = List.filled(claims.size, List<Int>())
  for at, outline in claims {
    for done, parent in outline.parents {
      invariant every other in 1..=claims.size {
        every number: Int {
          dependents[other - 1].has(number)
            == ((number <= at and chains.parents_of(claims, number).has(other))
              or (number == at + 1 and outline.parents[..done].has(other)))
        }
      }

      if chains.exists(claims, parent) { dependents[parent - 1].push(at + 1) }
    }
  }

  dependents
}

fn title(text: Str, gap_count: Size) -> Text {
  excerpt = unicode.truncate(unicode.words(text).join(" "), excerpt_columns)
  if gap_count == 0 { excerpt } else { "{excerpt}  ✗ {gap_count.with_noun("gap", "gaps")}" }
}

// A claim appears under each of its parents, but its own dependents only the first time.
fn Tree.draw(edit self, number: Int, branch: Str, indent: Str) {
  if not @drawn.add(number) { return @lines.add("{branch}{number}. (see above)\n") }
  @lines.add("{branch}{number}. {@titles[number - 1]}\n")
  dependents = copy @dependents[number - 1]
  for at, dependent in dependents {
    (fork, trunk) = if at + 1 < dependents.size { ("├─ ", "│  ") } else { ("└─ ", "   ") }
    @draw(dependent, branch: indent + fork, indent: indent + trunk)
  }
}
