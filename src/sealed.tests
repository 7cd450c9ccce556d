import ./picture

// Plays as a person would: looks at the picture alone, and names the silhouette that fits it best.
fn best_match(lineup: [Item], seen: picture.Picture) -> Size? {
  lineup.find_max_by(item => {
    List.filled_by(784, cell => if item.fills(cell) { 2 * seen[cell] - 11 } else { 0 }).sum()
  })
}

test "at every level, the checked angles lead a player to the answer" {
  var rng = random.new(each(1..=4))
  level = each(Level.all)
  crate = deal(level, edit rng)
  truth = crate.open()
  expect Set.of(truth.plan).size == level.allowance

  seen = picture.sharpened(truth.plan.map(direction => crate.scan(direction)))
  expect best_match(crate.lineup, seen) == truth.answer
}

test "either item can be the answer" {
  var rng = random.new(3), firsts = 0
  for _ in 0..20 {
    if deal(:first_day, edit rng).open().answer == 0 { firsts += 1 }
  }

  expect 4 <= firsts <= 16
}

test "no plan is found for a crate that can't be solved" {
  var rng = random.new(1)
  lineup = Level.first_day.draw_lineup(edit rng)
  expect find_plan(lineup, List.filled(784, 8), 2, edit rng) is none
}

test "each of four items can be the answer" {
  var rng = random.new(3), answers = Set<Size>()
  for _ in 0..16 { answers.add(deal(:odds_and_ends, edit rng).open().answer) }
  expect answers == Set.of([0, 1, 2, 3])
}

// Returns a crate that scans alike whatever its answer is, since its packing is solid wherever an
// item could be. It would never be dealt.
pub fn disguised(crate: Crate, answer: Size) -> Crate {
  var packing = crate.packing
  for item in crate.lineup { packing = item.packed_in(packing) }
  Crate { ..crate, packing, answer, plan: [answer] }
}
