// Tests that each key does its job, and only on the screens where it should.
import clock { FakeRandom }
import ./game { Game, down, escape, every_crate, left, right, sizes, start, up }
import ./round

fn first_screen() -> Text {
  var game = start()
  game.text()
}

fn screen_after(keys: Str) -> Text {
  var game = start()
  game.press(keys)
}

test "the arrows swing the beam all the way around" {
  expect first_screen().contains("Beam 0°")
  expect screen_after(right + right).contains("Beam 30°")
  expect screen_after(left).contains("Beam 345°")
  expect screen_after(up + right).contains("Beam 105°")
  expect screen_after(down).contains("Beam 270°")
}

test "Space takes a scan, which uses power and draws a profile" {
  expect first_screen().contains("Power ■ ■ ■") and not first_screen().contains("█")
  var game = start()
  _ = game.press("{right} ")
  screen = game.wait(1s).text()
  expect screen.contains("Power ■ ■ ·") and screen.contains("profile 15°") and screen.contains("█")
}

test "a scan from the opposite side is refused, and so is one too many" {
  opposite = screen_after(" {up}{up} ")
  expect opposite.contains("already scanned") and opposite.contains("Power ■ ■ ·")
  expect screen_after(" {right} {right} {right} ").contains("no power for another")
}

test "a small terminal is asked to grow, and spends no scans" {
  var game = start(size: (79, 24))
  expect game.press(" ").contains("at least 80 by 24")
  game.session.resize((80, 24))
  expect game.text().contains("Power ■ ■ ■")
}

test "a small terminal ignores every key but q" {
  var game = start(size: each((79, 24), (80, 23), (1, 1)))
  _ = game.press("{right} f1\rn?")
  game.session.resize((80, 24))
  expect game.text() == first_screen()

  game.session.resize((40, 10))
  _ = game.press("q")
  expect game.session.has_quit()
}

test "a number picks from the lineup, and only Enter names it" {
  expect first_screen().contains("[1] kettle") and first_screen().contains("[2] anchor")
  expect screen_after("12").contains("> [2] anchor") and screen_after(" 2").contains("150 points")
  expect screen_after("\r") == first_screen() and screen_after("3\r") == first_screen()
}

test "the help hides the game until it's closed" {
  expect screen_after("?").contains("Every crate can be solved")
  expect screen_after("? 1\r?") == first_screen()
}

test "n only leaves a crate that's open" {
  expect screen_after("n") == first_screen()
  next = screen_after("{right} 1\rn")
  expect next.contains("Crate 2 of 8") and next.contains("Beam 0°") and not next.contains("> [")
}

test "the filter stays off for the next crate, and is on again for a new shift" {
  var game = start(7)
  _ = game.press(" {up} 1\rf?")
  _ = game.press(escape)
  next = game.press("n")
  expect next.contains("Crate 2 of 8") and next.contains("Beam 0° · raw smear")
  expect game.name_each([1; 7]).contains("End of the shift")

  again = game.press("\r")
  expect again.contains("Crate 1 of 8") and again.contains("Beam 0° · sharpened")
}

test "the report ignores a crate's keys, and q quits it" {
  var game = start(7)
  expect game.name_each([1; 8]).contains("End of the shift")
  report = game.screen()
  for key in ["?", "n", "f", " ", "1", "c", escape] {
    _ = game.press(key)
    expect game.screen() == report and not game.session.has_quit()
  }

  _ = game.press("q")
  expect game.session.has_quit()
}

test "a line feed opens the crate once there's a pick, and then leaves it open" {
  var game = start(7)
  sealed = game.text()
  expect game.press("\n") == sealed

  opened = game.press("1\n")
  expect opened.contains("Right! 175 points")
  expect opened.contains("Crate 1 of 8") and opened.contains("Score 175")
  expect game.press("\n") == opened
}

test "a line feed leaves the help up, and starts a new shift from the report" {
  var game = start(7)
  (picked, help) = (game.press("1"), game.press("?"))
  expect game.press("\n") == help and game.press("?") == picked
  expect game.press("1\rn".repeat(8)).contains("End of the shift")

  again = game.press("\n")
  expect again.contains("Crate 1 of 8") and again.contains("Score 0")
}

type Rolls = List<u8> where it.size <= 60

// Sends one of the keys that the screen listens for, other than q.
fn send_active_event(edit game: Game, roll: u8) {
  events = game.session.active_events().filter(event => event is not :key(:char('q'), _))
  game.session.send_event(events[roll % events.size])
}

test "no keys, at any size, break the game" (rolls: Rolls, wider: u8, taller: u8) {
  var game = start(size: (80 + wider % 50, 24 + taller % 20))
  _ = game.render()
  for roll in rolls {
    send_active_event(edit game, roll)
    game.session.advance(100ms)
    expect game.text().contains("q quit")
  }
}

// The round is here because the help would hide a change to it.
data Outcome { screen: List<List<tui.Run>>, round: round.Round, has_quit: Bool }

// Presses this key in a copy of the game, on a terminal of this size, and then looks at it on one
// that's large enough. A new shift gets the same seed each time.
fn outcome_of(key: Str, game: Game, size: (Int, Int)) -> Outcome {
  var twin = game.fork(size)
  with Random = FakeRandom.new() { _ = twin.press(key) }
  twin.session.resize((80, 24))
  screen = twin.render().runs()
  Outcome { screen, round: twin.app.shift.round, has_quit: twin.session.has_quit() }
}

fn expect_line_feed_is_enter(game: Game) {
  for size in [(80, 24), (79, 24)] {
    expect outcome_of("\n", game, size) == outcome_of("\r", game, size)
  }
}

test "a line feed and Enter do the same on every kind of screen, all through a shift" {
  set_time_limit(120s)
  var game = start(7)
  for _ in 1..=8 {
    for keys in [" ", "1", "?", "?c", "\r", "?", "?n"] {
      _ = game.press(keys)
      expect_line_feed_is_enter(game)
    }
  }

  expect game.app.page is :report
}

type FewRolls = List<u8> where it.size <= 20

test "after any keys, a line feed and Enter do the same" (rolls: FewRolls) {
  set_time_limit(120s)
  var game = start()
  _ = game.render()
  for roll in rolls {
    send_active_event(edit game, roll)
    _ = game.render()
    expect_line_feed_is_enter(game)
  }
}
