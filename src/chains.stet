// Follows chains of parents. A claim with alternative parents is read with one of them at a time,
// so it has a chain for each way back to an independent claim. There can be exponentially many, and
// nothing here lists them.
import ./parts { Mention, fits }

part chains_walk

// What the check needs to know about a claim. Claim number n is at index n - 1 of a list of these.
pub data Outline { parents: List<Int>, mentions: List<Mention> }

// The numbers of the claims that lead to a claim, from an independent one to one of its parents. An
// independent claim has one chain, which is empty.
pub type Chain = List<Int>

pub spec fn is_chain_to(claims: [Outline], number: Int, chain: [Int]) -> Bool {
  if not 1 <= number <= claims.size { return false }
  parents = claims[number - 1].parents
  last = chain.last() else return parents.is_empty()
  parents.has(last) and is_chain_to(claims, last, chain[..chain.size - 1])
}

// How many of these mentions introduce a part that a reference to `name` could mean.
pub spec fn fitting(mentions: [Mention], name: [Text]) -> Int {
  mentions.count(mention => mention.role is :introduction and fits(name, mention.name))
}

pub spec fn fitting_along(claims: [Outline], chain: [Int], name: [Text]) -> Int {
  claim result >= 0

  last = chain.last() else return 0
  own = if 1 <= last <= claims.size { fitting(claims[last - 1].mentions, name) } else { 0 }
  fitting_along(claims, chain[..chain.size - 1], name) + own
}

pub fn exists(claims: [Outline], number: Int) -> Bool { 1 <= number <= claims.size }

pub spec fn parents_of(claims: [Outline], number: Int) -> [Int] {
  if 1 <= number <= claims.size { claims[number - 1].parents } else { [] }
}

// Whether these are real claims, each listed once and after all of its parents. No such list has a
// claim whose chains loop, or reach a claim that doesn't exist.
pub spec fn is_in_order(claims: [Outline], numbers: [Int]) -> Bool {
  every i in 0..numbers.size {
    1 <= numbers[i] <= claims.size
      and not numbers[..i].has(numbers[i])
      and every parent in parents_of(claims, numbers[i]) { numbers[..i].has(parent) }
  }
}

// Whether `order` has all that claim `number` builds on.
pub spec fn leads_up_to(claims: [Outline], number: Int, order: [Int]) -> Bool {
  is_in_order(claims, order)
    and not order.has(number)
    and every parent in parents_of(claims, number) { order.has(parent) }
}

pub spec fn has_whole_chains(claims: [Outline], number: Int) -> Bool {
  any order: [Int] { leads_up_to(claims, number, order) }
}

// Whether `lineage` is all that claim `number` builds on, and nothing else.
pub spec fn is_lineage(claims: [Outline], number: Int, lineage: [Int]) -> Bool {
  leads_up_to(claims, number, lineage) and every ancestor in lineage {
    parents_of(claims, number).has(ancestor)
      or any child in lineage { parents_of(claims, child).has(ancestor) }
  }
}

// Returns every claim that this one builds on, each after its own parents. It's none if some chain
// goes round in a circle, or comes to a claim that doesn't exist.
pub fn ancestors(claims: [Outline], number: Int) -> List<Int>? {
  require exists(claims, number)
  claim if result is some(lineage) { is_lineage(claims, number, lineage) }
  claim (result is not none) == has_whole_chains(claims, number)

  var visits = List.filled(claims.size, Visit.unseen), found = List<Int>()
  var path: List<(Int, Size)> = [(number, 0)]
  visits[number - 1] = :on_path
  while path.pop() is some((current, parents_done)) {
    invariant visits.size == claims.size and is_in_order(claims, found)
    invariant marks_agree(number, visits, path, found)
    invariant has_skipped_no_parent(claims, number, path, found)
    invariant has_met_only_ancestors(claims, number, visits)
    invariant every order: [Int] {
      if leads_up_to(claims, number, order) { goes_back_through(order, number, path) }
    }

    parent = claims[current - 1].parents.get(parents_done) else {
      visits[current - 1] = :finished
      if current != number { found.push(current) }
      continue
    }

    path.push((current, parents_done + 1))
    if not exists(claims, parent) { return none }
    match visits[parent - 1] {
      :on_path => return none
      :finished => {}
      :unseen => {
        visits[parent - 1] = :on_path
        path.push((parent, 0))
      }
    }
  }

  prove leads_up_to(claims, number, found)
  found
}

type Visit = unseen | on_path | finished

// A lineage leaves out no claim of any chain.
pub proof fn lineage_has_every_chain(claims: [Outline], number: Int, lineage: [Int], chain: [Int]) {
  require is_in_order(claims, lineage)
  require every parent in parents_of(claims, number) { lineage.has(parent) }
  require is_chain_to(claims, number, chain)
  claim every ancestor in chain { lineage.has(ancestor) }

  if chain.last() is some(last) {
    lineage_has_every_chain(claims, last, lineage, chain[..chain.size - 1])
  }
}

// What's wrong with a reference, if anything. It can be missing along one chain and ambiguous along
// another.
pub data Verdict { missing_along: Chain? = none, ambiguous_along: Chain? = none }

pub fn Verdict.passes(self) -> Bool { @missing_along is none and @ambiguous_along is none }

// A place in claim `number`, after its first `mentions_before` mentions.
pub data Place { number: Int, mentions_before: Size }

// Judges a reference to `name` at this place. `lineage` is what `ancestors` returned for the claim.
pub fn judge(claims: [Outline], lineage: [Int], place: Place, name: [Text]) -> Verdict {
  require exists(claims, place.number)
  require place.mentions_before <= claims[place.number - 1].mentions.size
  spec earlier = fitting(claims[place.number - 1].mentions[..place.mentions_before], name)

  // No gap is overlooked, along any chain.
  claim every chain: [Int] {
    if is_chain_to(claims, place.number, chain) {
      (result.missing_along is not none or fitting_along(claims, chain, name) + earlier >= 1)
        and (result.ambiguous_along is not none
          or fitting_along(claims, chain, name) + earlier <= 1)
    }
  }

  // Every gap that's reported is real, along the chain that's given for it.
  claim if result.missing_along is some(chain) {
    is_chain_to(claims, place.number, chain) and fitting_along(claims, chain, name) + earlier == 0
  }

  claim if result.ambiguous_along is some(chain) {
    is_chain_to(claims, place.number, chain) and fitting_along(claims, chain, name) + earlier >= 2
  }

  own = count_fitting(claims[place.number - 1].mentions[..place.mentions_before], name)
  fewest = best_chain(claims, lineage, place.number, name, :fewest)
  most = best_chain(claims, lineage, place.number, name, :most)
  Verdict {
    missing_along: if fewest.count + own == 0 { fewest.chain } else { none },
    ambiguous_along: if most.count + own >= 2 { most.chain } else { none },
  }
}

fn count_fitting(mentions: [Mention], name: [Text]) -> Size {
  claim result == fitting(mentions, name)

  mentions.count(mention => mention.role is :introduction and fits(name, mention.name))
}

type Goal = fewest | most

fn Goal.prefers(self, count: Int, other: Int) -> Bool {
  if self is :fewest { count < other } else { count > other }
}

data CountedChain { chain: Chain, count: Int }

// Returns the chain to this claim that has the fewest, or the most, parts that fit `name`.
fn best_chain(
  claims: [Outline],
  lineage: [Int],
  number: Int,
  name: [Text],
  goal: Goal,
) -> CountedChain {
  claim is_chain_to(claims, number, result.chain)
  claim result.count == fitting_along(claims, result.chain, name)
  claim every chain: [Int] {
    if is_chain_to(claims, number, chain) {
      is_as_good(goal, result.count, fitting_along(claims, chain, name))
    }
  }

  var search = Search { claims, name, goal, links: Map() }
  for ancestor in lineage { search.add(ancestor) }

  link = search.best_link(number)
  prove every chain: [Int] {
    if is_chain_to(claims, number, chain) {
      is_as_good(goal, link.inherited, fitting_along(claims, chain, name))
    }
  } by {
    no_chain_is_better(search, number, link, chain)
  }

  CountedChain { chain: search.follow(link, proof_only(number)), count: link.inherited }
}

// `links` has the last step of the best chain to each claim that has been added.
type Search { claims: [Outline], name: [Text], goal: Goal, links: Map<Int, Link> }

// The parent that a chain comes through, and how many fitting parts it brings. `total` adds those
// of the claim that it leads to.
data Link { parent: Int?, inherited: Int, total: Int }

fn Search.add(edit self, number: Int) {
  proved require is_sound(self)
  claim is_sound(self)
  claim @claims == old @claims and @name == old @name and @goal == old @goal

  if @links.has(number) { panic("a lineage has each claim once") }
  @links[number] = @best_link(number)
}

fn Search.best_link(self, number: Int) -> Link {
  claim is_best_link(self, number, result)

  var best: Int? = none, inherited = 0
  parents = @claims[number - 1].parents
  for parent in parents {
    link = @links.get(parent) else panic("a lineage has each claim after its parents")
    if best is none or @goal.prefers(link.total, inherited) {
      (best, inherited) = (parent, link.total)
    }
  }

  own = count_fitting(@claims[number - 1].mentions, @name)
  Link { parent: best, inherited, total: inherited + own }
}

// Returns the chain that ends with `link`, which leads to claim `to`.
fn Search.follow(self, link: Link, to: ProofOnly<Int>) -> Chain {
  proved require is_sound(self) and is_best_link(self, to, link)
  claim is_chain_to(@claims, to, result) and fitting_along(@claims, result, @name) == link.inherited

  parent = link.parent else return []
  @follow(@links[parent], proof_only(parent)) + [parent]
}

spec fn is_as_good(goal: Goal, count: Int, other: Int) -> Bool {
  if goal is :fewest { count <= other } else { count >= other }
}

// Whether `link` picks the best of this claim's parents, going by their own links.
spec fn is_best_link(search: Search, number: Int, link: Link) -> Bool {
  if not 1 <= number <= search.claims.size { return false }
  Outline { parents, mentions } = search.claims[number - 1]
  if link.total != link.inherited + fitting(mentions, search.name) { return false }
  chosen = link.parent else return parents.is_empty() and link.inherited == 0
  parents.has(chosen)
    and search.links.has(chosen)
    and search.links[chosen].total == link.inherited
    and every other in parents {
      search.links.has(other) and is_as_good(search.goal, link.inherited, search.links[other].total)
    }
}

spec fn is_sound(search: Search) -> Bool {
  every number, link in search.links { is_best_link(search, number, link) }
}

// Choosing the best parent at each step gives the best chain, by induction on any other chain.
proof fn no_chain_is_better(search: Search, number: Int, link: Link, chain: [Int]) {
  require is_sound(search) and is_best_link(search, number, link)
  claim if is_chain_to(search.claims, number, chain) {
    is_as_good(search.goal, link.inherited, fitting_along(search.claims, chain, search.name))
  }

  if chain.last() is some(last) and search.links.has(last) {
    no_chain_is_better(search, last, search.links[last], chain[..chain.size - 1])
  }
}
