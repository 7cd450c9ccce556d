// Chooses which candidate the pick is compared with. Candidates are positions in the lineup.

// Returns the first of `count` candidates after `after`, going round, that's neither the pick nor
// struck out. `after` itself comes last.
pub fn next(count: Size, after: Size, pick: Size, struck: Set<Size>) -> Size? {
  require after < count

  claim if result is some(rival) { rival < count and rival != pick and not struck.has(rival) }

  // None is passed over, and so there's a rival if there can be one.
  claim every other in 0..count {
    other == pick
      or struck.has(other)
      or (result is some(rival) and steps(after, rival, count) <= steps(after, other, count))
  }

  for candidate in after + 1..count {
    if candidate != pick and not struck.has(candidate) { return candidate }
  }

  for candidate in 0..=after {
    if candidate != pick and not struck.has(candidate) { return candidate }
  }

  none
}

// How many steps it takes to go round from one candidate to another, or to the same one again.
spec fn steps(from: Int, to: Int, count: Int) -> Int {
  if to > from { to - from } else { to - from + count }
}

test next {
  4, 0, 0, Set()          => 1
  4, 3, 3, Set()          => 0
  4, 1, 2, Set()          => 3
  2, 1, 0, Set()          => 1
  4, 2, 2, Set.of([3, 0]) => 1
  2, 1, 0, Set.of([1])    => none
}
