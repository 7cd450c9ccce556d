// Chooses which candidate the pick is compared with. Candidates are positions in the lineup.

// Returns the first of `count` candidates after `after`, going round, that could be the pick's
// rival. `after` itself comes last.
pub fn next(count: Size, after: Size, pick: Size) -> Size? {
  require after < count

  claim if result is some(rival) { rival < count and rival != pick }

  // None is passed over, and so there's a rival if there can be one.
  claim every other in 0..count {
    other == pick
      or (result is some(rival) and steps(after, rival, count) <= steps(after, other, count))
  }

  for candidate in after + 1..count {
    if candidate != pick { return candidate }
  }

  for candidate in 0..=after {
    if candidate != pick { return candidate }
  }

  none
}

// How many steps it takes to go round from one candidate to another, or to the same one again.
spec fn steps(from: Int, to: Int, count: Int) -> Int {
  if to > from { to - from } else { to - from + count }
}

test next {
  4, 0, 0 => 1
  4, 3, 3 => 0
  4, 1, 2 => 3
  2, 1, 0 => 1
}
