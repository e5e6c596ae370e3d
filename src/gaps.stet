// What can be wrong with a claim, and how it's put to the user.
import ./chains { Chain }
import ./citations
import ./tokens { Span }

// A part, and the number of the claim that introduces it.
pub data Part { label: Text, number: Int }

// A chain here goes all the way to the claim that has the gap.
pub type Problem =
  | blank
  | broken_mark
  | unclear(label: Text)
  | unmarked(words: Text)
  | missing(label: Text, chain: Chain)
  | ambiguous(label: Text, chain: Chain, candidates: List<Part>)
  | unnumbered_parent
  | nothing_precedes
  | doubtful_parents(List<Int>)
  | combined_parents
  | forward_parent(Int)
  | own_parent
  | unknown_parent(Int)
  | broken_chain

pub data Gap { span: Span, problem: Problem }

// Returns what's wrong with claim `number` of `count` having this parent, if anything.
pub fn parent_problem(number: Int, parent: Int, count: Size) -> Problem? {
  require 1 <= number <= count
  claim (result is none) == (1 <= parent < number)
  claim (result == :forward_parent(parent)) == (number < parent <= count)

  if not 1 <= parent <= count { return :unknown_parent(parent) }
  if parent == number { return :own_parent }
  if parent > number { :forward_parent(parent) } else { none }
}

pub fn Problem.message(self) -> Text {
  match self {
    :blank => "The claim is empty."
    :broken_mark => "A part's name goes between a pair of brackets."
    :unclear(label) =>
      "Is [{label}] new? Put 'a' or 'the' right before its bracket, or write [+{label}] if it is."
    :unmarked(words) => "'{words}' isn't marked, so it wasn't checked."
    :missing(label, chain) => "'the {label}' hasn't been introduced{along(chain)}."
    :ambiguous(label, chain, candidates) => {
      choices = candidates.map(part => "{part.label} (claim {part.number})").join(" or ")
      "'the {label}' is ambiguous{along(chain)}: {choices}."
    }
    :unnumbered_parent => "Name the parents by number, as in 'claim 1 or 2'."
    :nothing_precedes => "There's no claim before this one."
    :doubtful_parents(numbers) =>
      "Is {citations.spell_out(numbers, "or")} a parent? Put 'claim' before a parent, "
        + "and a word such as 'with' or 'about' before a quantity."
    :combined_parents =>
      "It combines or limits its parents, but they were checked only as alternatives. "
        + "Check it by hand."
    :forward_parent(parent) => "Its parent, claim {parent}, comes after it."
    :own_parent => "It names itself as a parent."
    :unknown_parent(parent) => "Its parent, claim {parent}, doesn't exist."
    :broken_chain =>
      "Its parts aren't checked, as a chain of parents loops or reaches a claim that doesn't exist."
  }
}

fn along(chain: [Int]) -> Text {
  if chain.size == 1 { return "" }
  " along claims {chain.map(number => "{number}").join(" → ")}"
}
