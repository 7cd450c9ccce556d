import random
import ./levels { Level }

// Lets a test look inside a crate that's still sealed.
pub fn peek(round: Round) -> Truth { round.crate.open() }

// Returns a kettle or an anchor, with power for three scans.
fn first_round() -> Round {
  var rng = random.new(1)
  Round.new(sealed.deal(:first_day, edit rng))
}

test "scans are taken until the power runs out, and a repeat is free" {
  var round = first_round()
  outcomes = [Direction(0), 0, 6, 3, 9, 6].map(direction => round.take_scan(direction))
  expect outcomes == [:taken, :repeated, :taken, :taken, :out_of_power, :repeated]
  expect round.scans_left() == 0 and round.scans.map(taken => taken.direction) == [0, 6, 3]
}

test "a right answer scores more for each unused scan, and a miss scores nothing" {
  var round = first_round()
  used = each(0..=3)
  for direction in 0..used { _ = round.take_scan(direction) }
  answer = peek(round).answer
  is_right = each(true, false)
  round.name(if is_right { answer } else { 1 - answer })
  expect round.points() == if is_right { [175, 150, 125, 100][used] } else { 0 }
}

test "an open crate can't be scanned or named again" {
  var round = first_round()
  expect round.truth() is none
  answer = peek(round).answer
  round.name(1 - answer)
  round.name(answer)
  expect round.truth()?.answer == answer and round.points() == 0
  expect round.take_scan(0) is :already_open
}

test "at every level, a blind guess is worth less on average than using every scan" {
  level = each(Level.all)
  blind_win = points_for_naming + points_per_saved_scan * level.allowance
  expect blind_win < points_for_naming * level.kinds * level.models
}
