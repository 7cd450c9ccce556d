test "a shift has eight crates, and each is scored once" {
  var shift = Shift.new(1), expected = 0
  for number in 1..=8 {
    expect not shift.deal_next()
    _ = shift.take_scan(0)
    answer = round.peek(shift.round).answer
    is_right = number % 2 == 1
    shift.name(if is_right { answer } else { (answer + 1) % shift.round.lineup().size })
    shift.name(answer)
    if is_right { expected += 100 + 25 * (shift.level.allowance - 1) }
    expect shift.log.size == number and shift.score() == expected
    expect shift.deal_next() == (number < 8)
  }

  expect expected > 0 and shift.log.map(entry => entry.level) == Level.all
}

test "a seed deals the same crates however they're played" {
  var hasty = Shift.new(7), careful = Shift.new(7)
  for _ in 1..8 {
    _ = careful.take_scan(4)
    hasty.name(0)
    careful.name(1)
    expect hasty.deal_next() and careful.deal_next()
    expect hasty.round == careful.round
  }
}

// Returns the numbers of the crates that aren't the same with this jam as without it.
fn replaced_crates(seed: u32, jam: Direction) -> List<Int> {
  var plain = Shift.new(seed), jammed = Shift.new(seed, jam), replaced = List<Int>()
  for number in 1..=8 {
    expect jammed.take_scan(jam) is :jammed
    expect jammed.round.scans_left() == plain.round.scans_left()
    plain.name(0)
    jammed.name(0)
    (some(usual), some(truth)) =
      (plain.round.truth(), jammed.round.truth()) else panic("both are open")
    expect not truth.checked_angles.has(jam)
    if (plain.round.lineup(), usual.answer, usual.contents)
        != (jammed.round.lineup(), truth.answer, truth.contents) {
      replaced.push(number)
    }

    expect plain.deal_next() == jammed.deal_next()
  }

  replaced
}

test "a jam leaves a seed's crates and power alone, but for a crate that it makes unsolvable" {
  set_time_limit(120s)
  jam = each(0..12)
  expect replaced_crates(7, jam) == if jam == 6 { [1, 2, 5] } else { [] }
}

// Replaces the sealed crate with one that a test has built.
pub fn swap_in(edit shift: Shift, crate: sealed.Crate) { shift.round = Round.new(crate) }
