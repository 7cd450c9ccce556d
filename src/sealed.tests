import ./picture
import ./round { Round }

// Plays as a person would: looks at the picture alone, and names the silhouette that fits it best.
fn best_match(lineup: [Item], seen: picture.Picture) -> Size? {
  lineup.find_max_by(item => {
    List.filled_by(784, cell => if item.fills(cell) { 2 * seen[cell] - 11 } else { 0 }).sum()
  })
}

fn expect_solvable(crate: Crate, jam: Direction?) {
  truth = crate.open()
  expect crate.jam == jam and truth.checked_angles.all(direction => direction != jam)
  expect Set.of(truth.checked_angles).size == truth.checked_angles.size <= crate.allowance

  seen = picture.sharpened(truth.checked_angles.map(direction => crate.scan(direction)))
  expect best_match(crate.lineup, seen) == truth.answer
}

test "at every level, the checked angles lead a player to the answer" {
  var rng = random.new(each(1..=4))
  level = each(Level.all)
  crate = deal(level, edit rng)
  expect crate.open().checked_angles.size == level.allowance
  expect_solvable(crate, jam: none)
}

test "either item can be the answer" {
  var rng = random.new(3), firsts = 0
  for _ in 0..20 {
    if deal(:first_day, edit rng).open().answer == 0 { firsts += 1 }
  }

  expect 4 <= firsts <= 16
}

test "each of four items can be the answer" {
  var rng = random.new(3), answers = Set<Size>()
  for _ in 0..16 { answers.add(deal(:odds_and_ends, edit rng).open().answer) }
  expect answers == Set.of([0, 1, 2, 3])
}

fn first_crate(seed: u32, jam: Direction?) -> Crate {
  var rng = random.new(seed)
  deal_with_jam(:first_day, jam, seed, edit rng)
}

test "at every level, with a checked angle jammed, the new angles lead a player to the answer" {
  set_time_limit(120s)
  (level, seed) = (each(Level.all), u32(each(1..=2)))
  var after_plain = random.new(seed)
  checked_angles = deal(level, edit after_plain).open().checked_angles
  next_number = after_plain.next()
  for jam in checked_angles {
    var after_jammed = random.new(seed)
    crate = deal_with_jam(level, jam, seed, edit after_jammed)
    expect_solvable(crate, jam)
    expect crate.allowance == level.allowance and after_jammed.next() == next_number
  }
}

test "a crate is kept if it can be solved without the jammed direction" {
  // Seed 7's checked angles include 15°, and not 30°. One of seed 15's items needs 90°, unless
  // the player stops at two scans.
  (seed, jam) = each((u32(7), Direction(1)), (7, 2), (15, 6))
  (plain, jammed) = (first_crate(seed, none), first_crate(seed, jam))
  expect jammed == Crate { ..plain, jam, checked_angles: jammed.checked_angles }
  expect_solvable(jammed, jam)
}

test "a crate is replaced if any item of its lineup needs the jammed direction" {
  // Seed 4's answer can't be found without 90°. Seed 7's can, but its decoy couldn't.
  seed = u32(each(4, 7))
  (plain, jammed) = (first_crate(seed, none), first_crate(seed, 6))
  expect jammed.lineup != plain.lineup
  expect_solvable(jammed, 6)
  expect Crate { ..plain, answer: 1 - plain.answer }.with_angles_avoiding(6) is none
}

test "either item can be a replacement's answer, whichever was in the crate that it replaced" {
  set_time_limit(120s)
  var answers = Set<(Size, Size)>()
  for seed in 0..40 {
    (plain, jammed) = (first_crate(u32(seed), none), first_crate(u32(seed), 6))
    if jammed.is_replacement { answers.add((plain.answer, jammed.answer)) }
  }

  expect answers.size == 4
}

// Returns a stand-in for an unscanned round's crate, with this answer. It scans alike whatever the
// answer is, since its packing is solid wherever an item could be. It would never be dealt.
pub fn disguised(dealt: Round, answer: Size) -> Crate {
  var packing = round.peek(dealt).contents
  for item in dealt.lineup() { packing = item.packed_in(packing) }
  Crate {
    lineup: copy dealt.lineup(),
    allowance: dealt.scans_left(),
    jam: dealt.jam(),
    is_replacement: dealt.is_replacement(),
    packing,
    answer,
    checked_angles: [answer],  // These are secret too, so each answer gets its own.
  }
}
