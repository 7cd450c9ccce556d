// Tests what the interface remembers between one key and the next: how far a scan has been wiped
// in, and nothing of the answer.
import extra/tui
import ./game { Game, down, escape, every_crate, left, right, start, up }
import ./readback
import ./sealed

test "a new scan is wiped across the picture" {
  var game = start()
  _ = game.press(" ")
  latest = copy game.app.shift.round.sharpened
  left_half: picture.Picture =
    List.filled_by(784, cell => if cell % 28 < 14 { latest[cell] } else { 0 })
  expect left_half != latest
  expect readback.read(game.wait(200ms)).shows_picture(left_half)
  expect readback.read(game.wait(200ms)).shows_picture(latest)
  expect game.session.next_timeout() is none  // Nothing runs while the player thinks.
}

test "a later scan is wiped over the picture that was there, and its bars keep pace" {
  var game = start()
  _ = game.press(" ")
  _ = game.settle()
  before = copy game.app.shift.round.sharpened
  _ = game.press("{up} ")
  latest = copy game.app.shift.round.sharpened
  partial = readback.read(game.wait(200ms))
  expect partial.shows_picture(List.filled_by(784, cell => if cell / 28 < 14 {
    latest[cell]
  } else {
    before[cell]
  }))

  whole = readback.read(game.settle())
  expect whole.bar_height(19, 20) > 0 and whole.bar_height(20, 20) > 0
  for ray in 0..40 {
    expect partial.bar_height(ray, 20) == if ray < 20 { whole.bar_height(ray, 20) } else { 0 }
  }
}

test "a scan that's wiped in from the right gets its bars from the right" {
  var game = start()
  _ = game.press("{left} ")
  (partial, whole) = (readback.read(game.wait(200ms)), readback.read(game.settle()))
  expect whole.bar_height(19, 20) > 0 and whole.bar_height(20, 20) > 0
  for bar in 0..40 {
    expect partial.bar_height(bar, 20) == if bar >= 20 { whole.bar_height(bar, 20) } else { 0 }
  }
}

test "until a scan is taken, the screen is the same whatever the answer is" {
  var screens = Map<Text, List<List<tui.Run>>>(), answers = Set<(Text, Size)>()
  for seed in 0..40 {
    var game = start(u32(seed))
    _ = game.press("{right}f1")
    (lineup, screen) = ("{game.app.shift.round.lineup()}", game.render().runs())
    expect screens.get_or_insert(lineup, screen) == screen
    answers.add((lineup, game.peek().answer))
  }

  expect answers.size > screens.size  // Some lineup came up with both of its answers.
}

// Between them, these two plays use each key but Enter.
const at_the_lineup: List<Text> = [
  " ",
  " ",
  "{up} ",
  "f",
  "1",
  "{right} ",
  "?",
  "?2",
  "f{left}{left} 3",
  "n4",
]

const at_the_table: List<Text> = [
  "c",
  "1c",
  " ",
  "\t{up} ",
  "f",
  "x",
  escape,
  "2c",
  "{left} 3",
  "\t",
]

// Returns every screen of a game that starts with these keys, and then runs out of power.
fn screens_until_opening(edit game: Game, play: [Text]) -> List<List<List<tui.Run>>> {
  var screens: List<List<List<tui.Run>>> = [game.render().runs()]
  for keys in play {
    _ = game.press(keys)
    screens.push(game.wait(60ms).runs())
  }

  for _ in 0..3 {
    _ = game.press("{left} ")
    screens.push(game.wait(60ms).runs())
  }

  expect game.press("{left} ").contains("no power for another")
  screens.push(game.render().runs())
  screens
}

// Plays each crate once for each answer that it could have, disguised so that the scans agree.
fn expect_secret_kept(crates: [Game], play: [Text]) {
  for at, dealt in crates {
    var plays = List<List<List<List<tui.Run>>>>(), verdicts = Set<Text>()
    for answer in 0..dealt.app.shift.round.lineup().size {
      var game = dealt.fork(has_colors: at % 3 != 1)
      shift.swap_in(edit game.app.shift, sealed.disguised(dealt.app.shift.round, answer))
      plays.push(screens_until_opening(edit game, play))
      verdicts.add(game.press("\r"))
    }

    expect plays.all(screens => screens == plays[0])
    expect verdicts.size == plays.size  // The answers did differ.
  }
}

// `crate_view.keeps_the_secret` compares two games at one moment. This also covers what the keys
// and timers remember.
test "at every crate, games whose scans agree look the same until the crate is opened" {
  set_time_limit(120s)
  play = each(at_the_lineup, at_the_table)
  expect_secret_kept(every_crate(2), play)
}

test "with a jam too, games whose scans agree look the same until the crate is opened" {
  set_time_limit(120s)
  expect_secret_kept(
    every_crate(2, jam_degrees: 90),
    at_the_table[..] + ["{down}{down} ", "{down} "],
  )
}

test "replacements whose scans agree look the same until the crate is opened" {
  set_time_limit(120s)
  replacements =
    every_crate(7, jam_degrees: 90).filter(game => game.app.shift.round.is_replacement())
  expect replacements.size == 3
  expect_secret_kept(replacements, at_the_lineup)
}
