// Adding, moving and deleting a claim: when that's refused, and what the user is told.
import ./citations
import ./draft { Change, Draft, Refusal }
import ./review { Review }

// A new claim gets this number and text. A claim moves by just one place.
pub type Request = add(number: Int, text: Text) | move(from: Int, to: Int) | delete(number: Int)

// Returns the changed draft, or fails with a Refusal. `checked` is the review of `draft`.
pub fn Request.carry_out(self, draft: Draft, checked: Review) -> Draft {
  if refusal_of(@change(), draft, checked) is some(refusal) { fail refusal }
  var changed = copy draft
  match self {
    :add(number, text) => {
      changed.insert(number)
      changed.set_text(number, text)
    }
    :move(from, to) => changed.move_down(min(from, to))
    :delete(number) => changed.remove(number)
  }

  changed
}

fn Request.change(self) -> Change {
  match self {
    :add(number, _) => :insert(number)
    :move(from, to) => :swap(min(from, to))
    :delete(number) => :remove(number)
  }
}

pub fn Request.selected_after(self, changed: Draft) -> Int {
  match self {
    :add(number, _) | :move(_, number) => number
    :delete(number) => min(number, changed.count())
  }
}

// Returns what's in the way of renumbering, if anything. `Draft.remove` has refusals of its own.
fn refusal_of(change: Change, draft: Draft, checked: Review) -> Refusal? {
  // Renumbering on a guess could change a quantity or a parent, so the user has to settle it.
  (:insert(first) | :swap(first) | :remove(first)) = change
  for at, cited in checked.citations {
    if change != :remove(at + 1) and cited.any(citation => citation.is_unsure_from(first)) {
      return :has_doubts(at + 1)
    }
  }

  // Every claim before "any preceding claim" is a parent, so no deletion gives it numbers.
  if change is :remove(_) { return none }
  stuck =
    try claims_on_preceding(checked).first_where(each => not draft.can_keep_parents(each, change))
  :cannot_keep_parents(stuck)
}

// Returns the claims that have a wording such as "any preceding claim".
fn claims_on_preceding(checked: Review) -> List<Int> {
  var numbers = List<Int>()
  for at, cited in checked.citations {
    if cited.any(citation => citation.says_preceding()) { numbers.push(at + 1) }
  }

  numbers
}

pub fn refusal_notice(refusal: Refusal, selected: Int) -> Text {
  match refusal {
    :only_claim => "A draft needs at least one claim."
    :has_dependents(others) => "Claim {selected} stays, as it's a parent of {claim_list(others)}."
    :has_doubts(number) => "First make it clear which numbers in claim {number} are parents."
    :cannot_keep_parents(number) => "First reword claim {number}, or its parents would change."
  }
}

// The user may expect "any preceding claim" to stay, and the claims that lose it can be out of
// sight. So this is told on a redo too.
pub fn Request.rewording_notices(self, before: Review, after: Review) -> List<Text> {
  if self is :delete(_) { return [] }  // A claim that's gone wasn't reworded.
  reworded = claims_on_preceding(before).size - claims_on_preceding(after).size
  if reworded <= 0 { return [] }
  claims = reworded.with_noun("claim", "claims")
  ["To keep the same parents, numbers replaced 'preceding' in {claims}."]
}

// Returns what else there is to tell, when the request is first carried out.
pub fn Request.outcome_notices(self, after: Review) -> List<Text> {
  match self {
    :add(_, _) => []
    :move(_, _) => forward_parent_notices(after)
    :delete(number) => ["Deleted claim {number}. Press u to bring it back."]
  }
}

// A move can leave some other claim pointing forward, and that one's gaps aren't on the screen.
fn forward_parent_notices(checked: Review) -> List<Text> {
  var numbers = List<Int>()
  for at, found in checked.gaps {
    if found.any(gap => gap.problem is :forward_parent(_)) { numbers.push(at + 1) }
  }

  if numbers.is_empty() { [] } else { ["A parent now points forward in {claim_list(numbers)}."] }
}

fn claim_list(numbers: [Int]) -> Text {
  "{if numbers.size == 1 { "claim" } else { "claims" }} {citations.spell_out(numbers, "and")}"
}
