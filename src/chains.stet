// Follows chains of parents. A claim with alternative parents is read with one of them at a time,
// so it has a chain for each way back to an independent claim. There can be exponentially many, and
// nothing here lists them.
import ./parts { Mention, fits }

// What the check needs to know about a claim. Claim number n is at index n - 1 of a list of these.
pub data Outline { parents: List<Int>, mentions: List<Mention> }

// The numbers of the claims that lead to a claim, from an independent one to one of its parents. An
// independent claim has one chain, which is empty.
pub type Chain = List<Int>

pub fn exists(claims: [Outline], number: Int) -> Bool { 1 <= number <= claims.size }

// Returns every claim that this one builds on, each after its own parents. It's none if some chain
// goes round in a circle, or comes to a claim that doesn't exist.
pub fn ancestors(claims: [Outline], number: Int) -> List<Int>? {
  var visits = List.filled(claims.size, Visit.unseen), found = List<Int>()
  var path: List<(Int, Size)> = [(number, 0)]
  visits[number - 1] = :on_path
  while path.pop() is some((current, parents_done)) {
    parent = claims[current - 1].parents.get(parents_done) else {
      visits[current - 1] = :finished
      if current != number { found.push(current) }
      continue
    }

    path.push((current, parents_done + 1))
    if not exists(claims, parent) { return none }
    match visits[parent - 1] {
      :on_path => return none
      :finished => {}
      :unseen => {
        visits[parent - 1] = :on_path
        path.push((parent, 0))
      }
    }
  }

  found
}

type Visit = unseen | on_path | finished

// What's wrong with a reference, if anything. It can be missing along one chain and ambiguous along
// another.
pub data Verdict { missing_along: Chain? = none, ambiguous_along: Chain? = none }

pub fn Verdict.passes(self) -> Bool { @missing_along is none and @ambiguous_along is none }

// A place in claim `number`, after its first `mentions_before` mentions.
pub data Place { number: Int, mentions_before: Size }

// Judges a reference to `name` at this place. `lineage` is what `ancestors` returned for the claim.
pub fn judge(claims: [Outline], lineage: [Int], place: Place, name: [Text]) -> Verdict {
  own = count_fitting(claims[place.number - 1].mentions[..place.mentions_before], name)
  fewest = best_links(claims, lineage, name, :fewest)
  most = best_links(claims, lineage, name, :most)
  low = best_link(claims, fewest, place.number, :fewest)
  high = best_link(claims, most, place.number, :most)
  Verdict {
    missing_along: if low.count + own == 0 { follow(fewest, low) } else { none },
    ambiguous_along: if high.count + own >= 2 { follow(most, high) } else { none },
  }
}

fn count_fitting(mentions: [Mention], name: [Text]) -> Size {
  mentions.count(mention => mention.role is :introduction and fits(name, mention.name))
}

type Goal = fewest | most

fn Goal.prefers(self, count: Int, other: Int) -> Bool {
  if self is :fewest { count < other } else { count > other }
}

// The best chain to some claim: the parent that it comes through, and how many fitting parts it
// has.
data Link { parent: Int?, count: Int }

// Returns the best chain to each claim in `lineage`. Each count includes that claim's own parts.
fn best_links(claims: [Outline], lineage: [Int], name: [Text], goal: Goal) -> Map<Int, Link> {
  var links = Map<Int, Link>()
  for number in lineage {
    link = best_link(claims, links, number, goal)
    own = count_fitting(claims[number - 1].mentions, name)
    links[number] = Link { parent: link.parent, count: link.count + own }
  }

  links
}

fn best_link(claims: [Outline], links: Map<Int, Link>, number: Int, goal: Goal) -> Link {
  var best = Link { parent: none, count: 0 }
  for parent in claims[number - 1].parents {
    link = links.get(parent) else panic("a lineage has each claim after its parents")
    if best.parent is none or goal.prefers(link.count, best.count) {
      best = Link { parent, count: link.count }
    }
  }

  best
}

fn follow(links: Map<Int, Link>, link: Link) -> Chain {
  parent = link.parent else return []
  follow(links, links[parent]) + [parent]
}
