// Plays the game by its keys, for the tests of the screens.
import extra/term_ui as ui
import extra/tui { Frame }
import ./app { App }
import ./beam
import ./readback
import ./round
import ./sealed { Truth }
import ./view

pub const right = "\x1b[C"
pub const left = "\x1b[D"
pub const up = "\x1b[A"
pub const down = "\x1b[B"
pub const escape = "\x1b"

// The smallest screen, and one for each of the next three zooms. Some are odd, and one is tall.
pub const sizes: List<(Int, Int)> = [(80, 24), (121, 37), (160, 61), (203, 57)]

// A game that runs with no terminal.
pub data Game { app: App, session: ui.Session, has_colors: Bool = true }

// The jam is given as it is to --jam.
pub fn start(seed: u32 = 1, size: (Int, Int) = (80, 24), jam_degrees: Int? = none) -> Game {
  jam = jam_degrees.map(angle => beam.direction_at(angle) else panic("{angle}° can't be jammed"))
  Game { app: App.new(seed, jam), session: ui.Session.new(size) }
}

pub fn Game.render(edit self) -> Frame {
  @session.render((edit provider) => with ui.View = edit provider {
    view.show(edit @app, @has_colors)
  })
}

pub fn Game.text(edit self) -> Text { @render().text() }

pub fn Game.screen(edit self) -> readback.Screen { readback.read(@render()) }

// The last two rows have the message and the line of keys.
pub fn Game.message(edit self) -> Text { @text().lines().last_items(2)[0].trim() }

pub fn Game.line_of_keys(edit self) -> Text { @text().lines().last_items(2)[1].trim() }

// Types these keys, and returns the text on the screen.
pub fn Game.press(edit self, keys: Str) -> Text {
  @session.send_keys(keys)
  @text()
}

// Names these numbers at one crate after another, with no scans. Returns the text on the screen.
pub fn Game.name_each(edit self, numbers: [Int]) -> Text {
  @press(numbers.map(number => "{number}\rn").join(""))
}

pub fn Game.wait(edit self, time: Duration) -> Frame {
  for _ in 0..time.ms() / 20 {
    @session.advance(20ms)
    _ = @render()
  }

  @render()
}

// Waits until nothing more would change by itself.
pub fn Game.settle(edit self) -> Frame {
  var frame = @render()
  while @session.next_timeout() is some(time) {
    @session.advance(time)
    frame = @render()
  }

  frame
}

// Returns the numbers of the pick and the rival, if the screen shows the light table.
pub fn Game.compared(edit self) -> (Int, Int)? { @screen().compared() }

// Returns the numbers whose labels are marked as struck out.
pub fn Game.struck_out(edit self) -> List<Int> {
  screen = @text()
  [1, 2, 3, 4].filter(number => screen.contains("x [{number}]"))
}

pub fn Game.ratings(edit self) -> List<readback.Rating> { @screen().ratings() }

pub fn Game.peek(self) -> Truth { round.peek(@app.shift.round) }

// Returns a copy of the game, on a terminal of its own.
pub fn Game.fork(self, size: (Int, Int) = (80, 24), has_colors: Bool = true) -> Game {
  Game { app: @app, session: ui.Session.new(size), has_colors }
}

// Returns a new game at each crate of a shift.
pub fn every_crate(seed: u32, jam_degrees: Int? = none) -> List<Game> {
  var game = start(seed, jam_degrees: jam_degrees), games = List<Game>()
  for number in 1..=8 {
    expect game.text().contains("Crate {number} of 8")
    games.push(game.fork())
    _ = game.press("1\rn")
  }

  games
}

// Returns a game of seed 7 at this crate, having named the first item at each earlier one.
pub fn at_crate(number: Size) -> Game {
  var game = start(7)
  expect game.press("1\rn".repeat(number - 1)).contains("Crate {number} of 8")
  game
}
