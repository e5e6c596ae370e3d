// The claims that the user is writing, and the changes that renumber them.
import ./citations { changes_only_citations, parents_in }
import ./tokens { Span }

// Claim number n is at index n - 1. Its parents are whichever claims its text cites.
pub type Draft { pub readonly texts: List<Text> }
  claim @texts.size >= 1

pub fn Draft.new() -> Draft { Draft { texts: [""] } }

pub fn Draft.of(take texts: List<Text>) -> Draft {
  if texts.is_empty() { Draft.new() } else { Draft { texts } }
}

pub fn Draft.count(self) -> Size { @texts.size }

pub fn Draft.text(self, number: Int) -> Str { @texts[number - 1] }

pub fn Draft.parents(self, number: Int) -> List<Int> {
  parents_in(@texts[number - 1], number, @texts.size)
}

pub fn Draft.set_text(edit self, number: Int, take text: Text) { @texts[number - 1] = text }

// Puts these words of a claim in brackets, with a minus if they're set aside.
pub fn Draft.mark(edit self, number: Int, words: Span, sets_aside: Bool) {
  require 1 <= number <= @texts.size
  spec before = (old @texts)[number - 1].bytes
  spec inserted = if sets_aside { "[-".bytes } else { "[".bytes }
  claim @texts[number - 1].bytes
    == before[..words.start]
      + inserted
      + before[words.start..words.end]
      + [']']
      + before[words.end..]

  claim @texts.size == old @texts.size
  claim every at, other in old @texts { at == number - 1 or @texts[at] == other }
  claim parents_in(@texts[number - 1], number, @texts.size)
    == parents_in((old @texts)[number - 1], number, @texts.size)

  text = @texts[number - 1]
  opening = if sets_aside { "[-" } else { "[" }
  marked = "{text[..words.start]}{opening}{words.of(text)}]{text[words.end..]}"
  if parents_in(marked, number, @texts.size) != @parents(number) {
    panic("marking changed a claim's parents")
  }

  @texts[number - 1] = marked
}

// Adds an empty claim, which gets this number.
pub fn Draft.insert(edit self, number: Int) {
  require 1 <= number <= @texts.size + 1
  claim @texts.size == old @texts.size + 1 and @texts[number - 1] == ""
  claim keeps_parents(old @texts, @texts, :insert(number))
  claim keeps_text_outside_citations(old @texts, @texts, :insert(number))

  var texts = with_citations_rewritten(@texts, :insert(number))
  texts.insert(number - 1, "")
  @texts = texts
}

// Swaps this claim with the one after it.
pub fn Draft.move_down(edit self, number: Int) {
  require 1 <= number < @texts.size
  claim @texts.size == old @texts.size
  claim keeps_parents(old @texts, @texts, :swap(number))
  claim keeps_text_outside_citations(old @texts, @texts, :swap(number))

  var texts = with_citations_rewritten(@texts, :swap(number))
  texts.swap(number - 1, number)
  @texts = texts
}

// Why a change of order isn't made. The last two hold the claim that has to be reworded first.
pub type Refusal =
  | only_claim
  | has_dependents(List<Int>)
  | has_doubts(Int)
  | cannot_keep_parents(Int)

// A claim that others build on stays, since giving them another parent would change what they
// cover.
pub fn Draft.remove(edit self, number: Int) {
  require 1 <= number <= @texts.size
  claim fails == (old @texts.size == 1 or is_cited_by_another(old @texts, number))
  claim if fails {
    @texts == old @texts
  } else {
    @texts.size == old @texts.size - 1 and keeps_parents(old @texts, @texts, :remove(number))
  }

  claim if succeeds {
    keeps_text_outside_citations(old @texts, @texts, :remove(number))
  }

  if @texts.size == 1 { fail Refusal.only_claim }
  dependents = @dependents(number)
  if not dependents.is_empty() { fail Refusal.has_dependents(dependents) }
  var texts = with_citations_rewritten(@texts, :remove(number))
  _ = texts.remove(number - 1)
  @texts = texts
}

fn Draft.dependents(self, number: Int) -> List<Int> {
  claim result.is_empty() == not is_cited_by_another(@texts, number)

  var dependents = List<Int>()
  for at, text in @texts {
    invariant dependents.is_empty() == every i in 0..at {
      i + 1 == number or not parents_in(@texts[i], i + 1, @texts.size).has(number)
    }

    if at + 1 != number and parents_in(text, at + 1, @texts.size).has(number) {
      dependents.push(at + 1)
    }
  }

  dependents
}

spec fn is_cited_by_another(texts: List<Text>, number: Int) -> Bool {
  any i in 0..texts.size {
    i + 1 != number and parents_in(texts[i], i + 1, texts.size).has(number)
  }
}

pub type Change = insert(Int) | swap(Int) | remove(Int)

// A cited number that's past the end moves too, so a slip never becomes a parent. The largest Int
// can't, but no draft reaches it.
fn Change.new_number(self, number: Int) -> Int {
  match self {
    :insert(at) if at <= number < Int.max_value() => number + 1
    :swap(at) if number == at => at + 1
    :swap(at) if number == at + 1 => at
    :remove(at) if at < number => number - 1
    else => number
  }
}

fn Change.new_count(self, count: Size) -> Size {
  match self {
    :insert(_) => count + 1
    :swap(_) => count
    :remove(_) => count - 1
  }
}

// Whether this claim can be renumbered to keep its parents. One that says "any preceding claim"
// can't if it has none, or if the numbers would run on into its other words.
pub fn Draft.can_keep_parents(self, number: Int, change: Change) -> Bool {
  text = @texts[number - 1]
  cites_the_same(text, change.rewrite(text, number, @texts.size), number, @texts.size, change)
}

fn Change.rewrite(self, text: Str, number: Int, count: Size) -> Text {
  citations.renumber(text, number, count, @new_count(count), cited => @new_number(cited))
}

// Whether `after` cites just the claims that `before` did as claim `number`, by their new numbers.
fn cites_the_same(before: Str, after: Str, number: Int, count: Size, change: Change) -> Bool {
  Set.of(parents_in(after, change.new_number(number), change.new_count(count)))
    == Set.of(parents_in(before, number, count).map(parent => change.new_number(parent)))
}

spec fn keeps_parents(before: List<Text>, after: List<Text>, change: Change) -> Bool {
  every number in 1..=before.size {
    change == :remove(number)
      or cites_the_same(
        before[number - 1],
        after[change.new_number(number) - 1],
        number,
        before.size,
        change,
      )
  }
}

// Whether each claim is at its new number, and has changed only inside its citations. There, a
// range can be spelled out, and numbers can replace a wording such as "any preceding claim".
spec fn keeps_text_outside_citations(
  before: List<Text>,
  after: List<Text>,
  change: Change,
) -> Bool {
  every number in 1..=before.size {
    change == :remove(number)
      or changes_only_citations(before[number - 1], number, after[change.new_number(number) - 1])
  }
}

// Returns the texts in their old order, with each citation renumbered, or reworded if that's what
// it takes to keep its parents.
fn with_citations_rewritten(texts: [Text], change: Change) -> List<Text> {
  claim result.size == texts.size
  claim every i in 0..texts.size { changes_only_citations(texts[i], i + 1, result[i]) }
  claim every i in 0..texts.size {
    change == :remove(i + 1) or cites_the_same(texts[i], result[i], i + 1, texts.size, change)
  }

  count = texts.size
  var updated = List<Text>()
  for at, text in texts {
    invariant updated.size == at

    after = change.rewrite(text, at + 1, count)
    if change != :remove(at + 1) and not cites_the_same(text, after, at + 1, count, change) {
      panic("renumbering changed a claim's parents")
    }

    updated.push(after)
  }

  updated
}
