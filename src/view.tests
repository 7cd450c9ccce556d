import ./grid
import ./picture
import ./scanner_view

const right = "\x1b[C"
const left = "\x1b[D"
const up = "\x1b[A"
const down = "\x1b[B"

// A game that runs with no terminal.
type Game { app: App, session: ui.Session }

fn start(seed: u32 = 1, size: (Int, Int) = (80, 24)) -> Game {
  Game { app: App.new(seed), session: ui.Session.new(size) }
}

fn Game.render(edit self) -> Frame {
  @session.render((edit provider) => with ui.View = edit provider { show(edit @app) })
}

// Types these keys, and returns the text on the screen.
fn Game.press(edit self, keys: Str) -> Text {
  @session.send_keys(keys)
  @render().text()
}

fn Game.wait(edit self, time: Duration) -> Frame {
  @session.advance(time)
  @render()
}

fn screen_after(keys: Str) -> Text {
  var game = start()
  game.press(keys)
}

// Reads the colors of a crate's cells back from a screen of 80 by 24.
fn crate_colors(frame: Frame, first_column: Int) -> List<tui.Color> {
  styles = frame.runs().map(row => row.flat_map(run => run.text.char_list().map(_ => run.style)))
  List.filled_by(grid.cell_count, cell => {
    (column, y) = (first_column + cell % 28, 5 + cell / 28)
    if y % 2 == 0 { styles[y / 2][column].color } else { styles[y / 2][column].background }
  })
}

fn shows_picture(frame: Frame, expected: picture.Picture) -> Bool {
  crate_colors(frame, 6) == expected.map(shade => tui.Color.numbered(scanner_view.shades[shade]))
}

test "the arrows swing the beam all the way around" {
  expect screen_after("").contains("Beam 0°")
  expect screen_after(right + right).contains("Beam 30°")
  expect screen_after(left).contains("Beam 345°")
  expect screen_after(up + right).contains("Beam 105°")
  expect screen_after(down).contains("Beam 270°")
}

test "Space takes a scan, which uses power and draws a profile" {
  expect screen_after("").contains("Power ■ ■ ■") and not screen_after("").contains("█")
  screen = screen_after("{right} ")
  expect screen.contains("Power ■ ■ ·") and screen.contains("profile 15°") and screen.contains("█")
}

test "a scan from the opposite side is refused, and so is one too many" {
  opposite = screen_after(" {up}{up} ")
  expect opposite.contains("already scanned") and opposite.contains("Power ■ ■ ·")
  expect screen_after(" {right} {right} {right} ").contains("no power for another")
}

test "the screen shows exactly the picture of the scans, with or without the filter" {
  var game = start()
  _ = game.press(" {up} {right}")
  scans = copy game.app.shift.round.scans
  expect not shows_picture(game.render(), picture.sharpened(scans))  // The rays are still over it.
  expect shows_picture(game.wait(1s), picture.sharpened(scans))
  expect game.press("f").contains("raw smear")
  expect shows_picture(game.render(), picture.smeared(scans))
}

test "a small terminal is asked to grow, and spends no scans" {
  var game = start(size: (79, 24))
  expect game.press(" ").contains("at least 80 by 24")
  game.session.resize((80, 24))
  expect game.press("").contains("Power ■ ■ ■")
}
