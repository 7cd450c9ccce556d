import clock { FakeRandom }
import ./game { Game, down, every_crate, left, right, sizes, start, up }
import ./grid
import ./picture
import ./readback { crate_colors, shows_picture }
import ./round
import ./scan
import ./truth_view

fn screen_after(keys: Str) -> Text {
  var game = start()
  game.press(keys)
}

test "the arrows swing the beam all the way around" {
  expect screen_after("").contains("Beam 0°")
  expect screen_after(right + right).contains("Beam 30°")
  expect screen_after(left).contains("Beam 345°")
  expect screen_after(up + right).contains("Beam 105°")
  expect screen_after(down).contains("Beam 270°")
}

test "Space takes a scan, which uses power and draws a profile" {
  expect screen_after("").contains("Power ■ ■ ■") and not screen_after("").contains("█")
  var game = start()
  _ = game.press("{right} ")
  screen = game.wait(1s).text()
  expect screen.contains("Power ■ ■ ·") and screen.contains("profile 15°") and screen.contains("█")
}

test "a new scan is wiped across the picture" {
  var game = start()
  _ = game.press(" ")
  latest = copy game.app.shift.round.sharpened
  left_half: picture.Picture =
    List.filled_by(784, cell => if cell % 28 < 14 { latest[cell] } else { 0 })
  expect left_half != latest
  expect shows_picture(game.wait(200ms), left_half)
  expect shows_picture(game.wait(200ms), latest)
  expect game.session.next_timeout() is none  // Nothing runs while the player thinks.
}

test "a later scan is wiped over the picture that was there, and its bars keep pace" {
  var game = start()
  _ = game.press(" ")
  _ = game.settle()
  before = copy game.app.shift.round.sharpened
  _ = game.press("{up} ")
  latest = copy game.app.shift.round.sharpened
  halfway = game.wait(200ms)
  expect shows_picture(halfway, List.filled_by(784, cell => if cell / 28 < 14 {
    latest[cell]
  } else {
    before[cell]
  }))

  (partial, whole) = (readback.read(halfway), readback.read(game.settle()))
  expect whole.bar_height(19, 20) > 0 and whole.bar_height(20, 20) > 0
  for ray in 0..40 {
    expect partial.bar_height(ray, 20) == if ray < 20 { whole.bar_height(ray, 20) } else { 0 }
  }
}

test "a scan that's wiped in from the right gets its bars from the right" {
  var game = start()
  _ = game.press("{left} ")
  (partial, whole) = (readback.read(game.wait(200ms)), readback.read(game.settle()))
  expect whole.bar_height(19, 20) > 0 and whole.bar_height(20, 20) > 0
  for bar in 0..40 {
    expect partial.bar_height(bar, 20) == if bar >= 20 { whole.bar_height(bar, 20) } else { 0 }
  }
}

test "a scan from the opposite side is refused, and so is one too many" {
  opposite = screen_after(" {up}{up} ")
  expect opposite.contains("already scanned") and opposite.contains("Power ■ ■ ·")
  expect screen_after(" {right} {right} {right} ").contains("no power for another")
}

test "the screen shows exactly the picture of the scans, with or without the filter" {
  var game = start()
  _ = game.press(" {up} {right}")
  scans = copy game.app.shift.round.scans
  expect not shows_picture(game.render(), picture.sharpened(scans))  // The rays are still over it.
  expect shows_picture(game.wait(1s), picture.sharpened(scans))
  expect game.press("f").contains("raw smear")
  expect shows_picture(game.render(), picture.smeared(scans))
}

test "without colors, the picture is drawn with shading characters" {
  var game = start()
  game.has_colors = false
  _ = game.press(" {up} ")
  rows = game.wait(1s).text().lines().map(line => line.char_list())
  inside = Set.of(rows[3..16].flat_map(row => copy row[6..34]))
  expect inside.has_all(Set.of(" ░▒▓█".char_list()))
}

test "a small terminal is asked to grow, and spends no scans" {
  var game = start(size: (79, 24))
  expect game.press(" ").contains("at least 80 by 24")
  game.session.resize((80, 24))
  expect game.press("").contains("Power ■ ■ ■")
}

test "a small terminal ignores every key but q" {
  var game = start(size: each((79, 24), (80, 23), (1, 1)))
  _ = game.press("{right} f1\rn?")
  game.session.resize((80, 24))
  expect game.press("") == screen_after("")

  game.session.resize((40, 10))
  _ = game.press("q")
  expect game.session.has_quit()
}

test "a number picks from the lineup, and only Enter names it" {
  expect screen_after("").contains("[1] kettle") and screen_after("").contains("[2] anchor")
  expect screen_after("12").contains("> [2] anchor") and screen_after(" 2").contains("150 points")
  expect screen_after("\r") == screen_after("") and screen_after("3\r") == screen_after("")
}

test "until a scan is taken, the screen is the same whatever the answer is" {
  var screens = Map<Text, List<List<tui.Run>>>(), answers = Set<(Text, Size)>()
  for seed in 0..40 {
    var game = start(u32(seed))
    _ = game.press("{right}f1")
    (lineup, screen) = ("{game.app.shift.round.lineup()}", game.render().runs())
    expect screens.get_or_insert(lineup, screen) == screen
    answers.add((lineup, game.peek().answer))
  }

  expect answers.size > screens.size  // Some lineup came up with both of its answers.
}

test "opening the crate shows what was scanned, beside the player's picture" {
  var game = start(each(1, 2))
  truth = game.peek()
  screen = game.press(" {up} {right}{truth.answer + 1}\r")
  expect screen.contains("Right! 125 points") and screen.contains("Score 125")
  expect screen.contains("Inside: the {game.app.shift.round.lineup()[truth.answer].name()}")

  frame = game.render()
  shown: grid.Contents = crate_colors(frame, 46).map(color => {
    if color == :numbered(truth_view.item_ink.color) { 8 } else { 0 }
  })

  expect shown == truth.contents
  expect shows_picture(frame, picture.sharpened([scan.measure(shown, 0), scan.measure(shown, 6)]))
}

test "a miss shows where the named item differs, and which angles would have worked" {
  var game = start()
  truth = game.peek()
  screen = game.press(" {2 - truth.answer}\r")
  expect screen.contains("A miss") and screen.contains("Score 0")
  expect screen.contains(
    "Solvable at {truth.plan[0] * 15}° {truth.plan[1] * 15}° {truth.plan[2] * 15}°"
  )

  named = copy game.app.shift.round.lineup()[1 - truth.answer]
  for cell, color in crate_colors(game.render(), 46) {
    is_there = truth.contents[cell] == 8
    expect (color == :numbered(truth_view.overlooked_ink.color))
      == (is_there and not named.fills(cell))
    expect (color == :numbered(truth_view.imagined_ink.color))
      == (named.fills(cell) and not is_there)
  }

  expect game.press(" {truth.answer + 1}\r") == screen
}

test "the help hides the game until it's closed" {
  expect screen_after("?").contains("Every crate can be solved")
  expect screen_after("? 1\r?") == screen_after("")
}

test "n only leaves a crate that's open" {
  expect screen_after("n") == screen_after("")
  next = screen_after("{right} 1\rn")
  expect next.contains("Crate 2 of 8") and next.contains("Beam 0°") and not next.contains("> [")
}

test "a line feed opens the crate once there's a pick, and then leaves it open" {
  var game = start(7)
  sealed = game.press("")
  expect game.press("\n") == sealed

  opened = game.press("1\n")
  expect opened.contains("Right! 175 points")
  expect opened.contains("Crate 1 of 8") and opened.contains("Score 175")
  expect game.press("\n") == opened
}

test "a line feed leaves the help up, and starts a new shift from the report" {
  var game = start(7)
  (picked, help) = (game.press("1"), game.press("?"))
  expect game.press("\n") == help and game.press("?") == picked
  expect game.press("1\rn".repeat(8)).contains("End of the shift")

  again = game.press("\n")
  expect again.contains("Crate 1 of 8") and again.contains("Score 0")
}

type Choices = List<u8> where it.size <= 60

// Sends one of the keys that the screen listens for, other than q.
fn send_active_event(edit game: Game, choice: u8) {
  events = game.session.active_events().filter(event => event is not :key(:char('q'), _))
  game.session.send_event(events[choice % events.size])
}

test "no keys, at any size, break the game" (choices: Choices, wider: u8, taller: u8) {
  var game = start(size: (80 + wider % 50, 24 + taller % 20))
  _ = game.render()
  for choice in choices {
    send_active_event(edit game, choice)
    game.session.advance(100ms)
    expect game.render().text().contains("q quit")
  }
}

// The round is here because the help would hide a change to it.
data Outcome { screen: List<List<tui.Run>>, round: round.Round, has_quit: Bool }

// Presses this key in a copy of the game, on a terminal of this size, and then looks at it on one
// that's large enough. A new shift gets the same seed each time.
fn outcome_of(key: Str, game: Game, size: (Int, Int)) -> Outcome {
  var twin = game.moved_to(size)
  with Random = FakeRandom.new() { _ = twin.press(key) }
  twin.session.resize((80, 24))
  screen = twin.render().runs()
  Outcome { screen, round: twin.app.shift.round, has_quit: twin.session.has_quit() }
}

fn expect_line_feed_is_enter(game: Game) {
  for size in [(80, 24), (79, 24)] {
    expect outcome_of("\n", game, size) == outcome_of("\r", game, size)
  }
}

test "a line feed and Enter do the same on every kind of screen, all through a shift" {
  set_time_limit(120s)
  var game = start(7)
  for _ in 1..=8 {
    for keys in [" ", "1", "?", "?c", "\r", "?", "?n"] {
      _ = game.press(keys)
      expect_line_feed_is_enter(game)
    }
  }

  expect game.app.page is :report
}

type FewChoices = List<u8> where it.size <= 20

test "after any keys, a line feed and Enter do the same" (choices: FewChoices) {
  set_time_limit(120s)
  var game = start()
  _ = game.render()
  for choice in choices {
    send_active_event(edit game, choice)
    _ = game.render()
    expect_line_feed_is_enter(game)
  }
}

// How much of a character each color fills on a terminal that lacks it, from 0 to 4.
table tone_of(color: u8) -> Int {
  16 or 233 or 234 or 236                      => 0
  17 or 18 or 24 or 88 or 94 or 101 or 137 or 179 => 1
  25 or 31 or 100                              => 2
  38 or 45 or 215                              => 3
  87 or 120 or 159 or 220 or 226 or 231 or 250 => 4
  else                                         => panic("{color} has no tone")
}

// The opened crate's marks and packing have characters of their own.
table symbol_of(color: u8) -> Char? {
  120               => '#'
  88                => 'x'
  101 or 137 or 179 => '▒'
  234 or 236        => '·'
  else              => none
}

// The other tests read the colored screen back cell for cell, so this carries them over.
fn expect_same_without_colors(game: Game, size: (Int, Int)) {
  var colored = game.moved_to(size), plain = game.moved_to(size, has_colors: false)
  (screen, shaded) = (readback.read(colored.render()), readback.read(plain.render()))
  glyphs = readback.shadings.map(line => line.char_list())
  for row, line in screen.glyphs {
    expect shaded.glyphs[row] == List.filled_by(line.size, x => {
      (some(upper), some(lower)) =
        (screen.pixel(x, 2 * row), screen.pixel(x, 2 * row + 1)) else return line[x]

      lightest =
        [upper, lower].filter(color => tone_of(color) == max(tone_of(upper), tone_of(lower)))
      lightest.filter_map(color => symbol_of(color)).first()
        else glyphs[tone_of(upper)][tone_of(lower)]
    })

    expect shaded.styles[row].all(style => style.background == :numbered(233))
  }
}

test "without colors, every crate's screens are the same ones in shading characters" {
  set_time_limit(120s)
  size = each(sizes)
  for dealt in every_crate(8) {
    var game = dealt.moved_to((80, 24))
    miss = (game.peek().answer + 1) % game.app.shift.round.lineup().size
    for keys in ["", "{right} {up} ", "f{miss + 1}", "f\r"] {
      _ = game.press(keys)
      _ = game.settle()
      expect_same_without_colors(game, size)
    }
  }
}
