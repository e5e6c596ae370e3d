// What holds at each step of the walk in `ancestors`. Each item of `path` is a claim, and how many
// of its parents the walk has gone on to.
part of chains

// The path starts at claim `number` and has no claim twice, and `visits` says where each claim is.
spec fn marks_agree(number: Int, visits: [Visit], path: [(Int, Size)], found: [Int]) -> Bool {
  if not 1 <= number <= visits.size { return false }
  starts_right = if path.is_empty() { visits[number - 1] is :finished } else { path[0].0 == number }
  has_no_repeat = every j in 0..path.size {
    every i in 0..j { path[i].0 != path[j].0 }
  }

  path_is_marked = every step in path {
    1 <= step.0 <= visits.size and visits[step.0 - 1] is :on_path
  }

  starts_right and has_no_repeat and path_is_marked and every n in 1..=visits.size {
    found.has(n) == (visits[n - 1] is :finished and n != number)
      and (visits[n - 1] is not :on_path or any step in path { step.0 == n })
  }
}

// Each parent that the walk has gone on to has been found, or is next on the path.
spec fn has_skipped_no_parent(
  claims: [Outline],
  number: Int,
  path: [(Int, Size)],
  found: [Int],
) -> Bool {
  if path.is_empty() {
    return every parent in parents_of(claims, number) { found.has(parent) }
  }

  every i in 0..path.size {
    every k in 0..min(path[i].1, parents_of(claims, path[i].0).size) {
      found.has(parents_of(claims, path[i].0)[k])
        or (i + 1 < path.size and path[i + 1].0 == parents_of(claims, path[i].0)[k])
    }
  }
}

spec fn has_met_only_ancestors(claims: [Outline], number: Int, visits: [Visit]) -> Bool {
  every n in 1..=visits.size {
    n == number or visits[n - 1] is :unseen or any child in 1..=visits.size {
      visits[child - 1] is not :unseen and parents_of(claims, child).has(n)
    }
  }
}

// Each step goes to an earlier claim of `order`, so the path can't meet itself.
spec fn goes_back_through(order: [Int], number: Int, path: [(Int, Size)]) -> Bool {
  is_inside = every step in path { step.0 == number or order.has(step.0) }
  is_inside and every j in 0..path.size {
    every i in 0..j { position(order, path[j].0) < position(order, path[i].0) }
  }
}

spec fn position(order: [Int], number: Int) -> Int {
  order.find_where(each => each == number) else order.size
}
