test "a shift has eight crates, and each is scored once" {
  var shift = Shift.new(1), expected = 0
  for number in 1..=8 {
    expect not shift.deal_next()
    _ = shift.take_scan(0)
    var peeked = copy shift.round
    peeked.name(0)
    answer = peeked.truth()?.answer else panic("it was opened")
    is_right = number % 2 == 1
    shift.name(if is_right { answer } else { (answer + 1) % peeked.lineup().size })
    shift.name(answer)
    if is_right { expected += 100 + 25 * (shift.level.allowance - 1) }
    expect shift.log.size == number and shift.score() == expected
    expect shift.deal_next() == (number < 8)
  }

  expect expected > 0 and shift.log.map(entry => entry.level) == Level.all
}

test "a seed deals the same crates however they're played" {
  var hasty = Shift.new(7), careful = Shift.new(7)
  for _ in 1..8 {
    _ = careful.take_scan(4)
    hasty.name(0)
    careful.name(1)
    expect hasty.deal_next() and careful.deal_next()
    expect hasty.round == careful.round
  }
}

pub fn disguise(edit shift: Shift, answer: Size) { round.disguise(edit shift.round, answer) }
