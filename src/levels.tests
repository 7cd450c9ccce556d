test "the first crate is a kettle or an anchor, with no packing" (seed: u8) {
  var rng = random.new(seed)
  lineup = Level.first_day.random_lineup(edit rng)
  expect lineup.map(item => item.kind) == [:kettle, :anchor]
  expect Level.first_day.random_packing(lineup, edit rng).sum() == 0
}

test "the last crate has four near twins among dense packing" (seed: u8) {
  var rng = random.new(seed)
  lineup = Level.last_call.random_lineup(edit rng)
  expect lineup.size == 4 and lineup.all(item => item.kind == lineup[0].kind)

  packing = Level.last_call.random_packing(lineup, edit rng)
  expect packing.all(density => density > 0)
  expect lineup.all(item => packing.sum() > item.packed_in(List.filled(784, 0)).sum())
}

test "a lineup has two to four different items, and no lump is where one could be" (seed: u8) {
  var rng = random.new(seed)
  for level in Level.all {
    lineup = level.random_lineup(edit rng)
    expect 2 <= lineup.size <= 4 and Set.of(lineup).size == lineup.size
    for cell, density in level.random_packing(lineup, edit rng) {
      if density > level.straw { expect not lineup.any(item => item.fills(cell)) }
    }
  }
}

test "the levels follow one another, and then end" {
  expect Level.first_day.next() == :odds_and_ends and Level.last_call.next() is none
}

test "no lump is next to where an item could be, even at a corner" (level: Level, seed: u8) {
  var rng = random.new(seed)
  lineup = level.random_lineup(edit rng)
  packing = level.random_packing(lineup, edit rng)
  expect packing.any(density => density > level.straw) == (level is not :first_day)
  for cell, density in packing {
    if density <= level.straw { continue }

    // An item's square starts five cells in.
    for x in cell % 28 - 1..=cell % 28 + 1 {
      for y in cell / 28 - 1..=cell / 28 + 1 {
        expect not lineup.any(item => item.covers(x - 5, y - 5))
      }
    }
  }
}

test "the allowance goes from three scans to six" {
  allowances = Level.all.map(level => level.allowance)
  expect allowances.is_sorted() and allowances.first() == 3 and allowances.last() == 6
}
