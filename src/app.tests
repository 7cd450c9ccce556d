// Tests what the interface remembers between one key and the next.
import ./game { left, start, up }
import ./readback { shows_picture }

test "a new scan is wiped across the picture" {
  var game = start()
  _ = game.press(" ")
  latest = copy game.app.shift.round.sharpened
  left_half: picture.Picture =
    List.filled_by(784, cell => if cell % 28 < 14 { latest[cell] } else { 0 })
  expect left_half != latest
  expect shows_picture(game.wait(200ms), left_half)
  expect shows_picture(game.wait(200ms), latest)
  expect game.session.next_timeout() is none  // Nothing runs while the player thinks.
}

test "a later scan is wiped over the picture that was there, and its bars keep pace" {
  var game = start()
  _ = game.press(" ")
  _ = game.settle()
  before = copy game.app.shift.round.sharpened
  _ = game.press("{up} ")
  latest = copy game.app.shift.round.sharpened
  halfway = game.wait(200ms)
  expect shows_picture(halfway, List.filled_by(784, cell => if cell / 28 < 14 {
    latest[cell]
  } else {
    before[cell]
  }))

  (partial, whole) = (readback.read(halfway), readback.read(game.settle()))
  expect whole.bar_height(19, 20) > 0 and whole.bar_height(20, 20) > 0
  for ray in 0..40 {
    expect partial.bar_height(ray, 20) == if ray < 20 { whole.bar_height(ray, 20) } else { 0 }
  }
}

test "a scan that's wiped in from the right gets its bars from the right" {
  var game = start()
  _ = game.press("{left} ")
  (partial, whole) = (readback.read(game.wait(200ms)), readback.read(game.settle()))
  expect whole.bar_height(19, 20) > 0 and whole.bar_height(20, 20) > 0
  for bar in 0..40 {
    expect partial.bar_height(bar, 20) == if bar >= 20 { whole.bar_height(bar, 20) } else { 0 }
  }
}

pub fn disguise(edit app: App, answer: Size) { shift.disguise(edit app.shift, answer) }
