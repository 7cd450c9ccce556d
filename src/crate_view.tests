import ./game { Game, at_crate, down, escape, every_crate, left, right, sizes, start, up }
import ./grid { Contents }
import ./picture
import ./readback { Screen }
import ./scan

table Key     | bytes: Str | steps: Int {
  clockwise   | right      | 1
  back        | left       | -1
  quarter     | up         | 6
  quarter_off | down       | -6
  space       | " "        | 0
  filter      | "f"        | 0
}

// What a player could keep track of on paper. Angles are in degrees.
data Notepad {
  allowance: Int,
  jam_degrees: Int? = none,
  beam: Int = 0,
  scanned: List<Int> = [],
  is_filter_on: Bool = true,
}

fn Notepad.press(edit self, key: Key) {
  @beam = (@beam + 15 * key.steps + 360) % 360
  if key is :filter { @is_filter_on = not @is_filter_on }
  if key is :space and @scanned.size < @allowance and @beam % 180 != @jam_degrees {
    @scanned.push_unique(@beam % 180)
  }
}

// Expects a bar for each of 40 rays, in line with the crate, on a scale where `peak` fills the
// room.
fn expect_bars(screen: Screen, caption: Str, amounts: [Int], peak: Int, ink: paint.Ink) {
  (_, caption_row) = screen.find(caption) else panic("there's no caption like {caption}")
  crate = screen.find_crate(:left)
  room = (layout.of(screen.columns(), screen.glyphs.size) else panic("it fits")).profile.rows
  for x in 0..40 * crate.side / 28 {
    (column, amount) = (crate.left - 6 * crate.side / 28 + x, amounts[x * 28 / crate.side])

    // A bar is rounded up to an eighth of a row, so that a little material isn't taken for none.
    height = screen.bar_height(column, caption_row - 1)
    expect (height - 1) * peak < amount * 8 * room <= height * peak
    expect screen.styles[caption_row - 1][column].color == :numbered(ink.color)
  }
}

// Returns what each ray crossed, starting on the side of the crate's top left cell and ending on
// that of its top right one. Horizontal rays go from the top down.
fn amounts_from_the_left(contents: Contents, direction: beam.Direction) -> List<Int> {
  amounts = scan.measure(contents, direction).profile
  (top_left, top_right) = (scan.shadow(direction, 0), scan.shadow(direction, 27))
  if top_left.first_ray <= top_right.first_ray { amounts } else { amounts.reversed() }
}

// Expects the power, the picture and the profile to be those of these scans of these contents.
fn expect_scanner(frame: Frame, notes: Notepad, contents: Contents) {
  (screen, used) = (readback.read(frame), notes.scanned.size)
  power = frame.text().lines()[0].char_list().filter(glyph => glyph is '■' | '·')
  expect power == List.filled(notes.allowance - used, '■') + List.filled(used, '·')

  mode = if notes.is_filter_on { "sharpened" } else { "raw smear" }
  latest = notes.scanned.last() else {
    expect frame.text().contains("Beam {notes.beam}° · {mode}")
    return
  }

  scans = notes.scanned.map(angle => scan.measure(contents, angle / 15))
  expected = if notes.is_filter_on { picture.sharpened(scans) } else { picture.smeared(scans) }
  expect screen.shows_picture(expected)

  is_under_beam = notes.scanned.has(notes.beam % 180)
  shown = if is_under_beam { notes.beam % 180 } else { latest }
  expect_bars(
    screen,
    "Beam {notes.beam}° · profile {shown}° · {mode}",
    amounts_from_the_left(contents, shown / 15),
    scans.flat_map(taken => taken.profile).max() else panic("there's a scan"),
    if is_under_beam { paint.accent } else { paint.muted },
  )
}

fn expect_scanner_follows(edit game: Game, keys: [Key], jam_degrees: Int? = none) {
  contents = game.peek().contents
  var notes = Notepad { allowance: game.app.shift.level.allowance, jam_degrees }
  for key in keys {
    _ = game.press(key.bytes)
    notes.press(key)
    expect_scanner(game.settle(), notes, contents)
  }
}

test "at every crate and zoom, the picture and the profile are those of the scans" {
  set_time_limit(120s)
  size = each(sizes)
  for dealt in every_crate(6) {
    var game = dealt.fork(size)

    // This scans at 345° and 75°, leaves both, comes back to the first from behind, and scans
    // again.
    expect_scanner_follows(edit game, [
      :back,
      :space,
      :quarter,
      :space,
      :clockwise,
      :filter,
      :back,
      :quarter,
      :space,
      :clockwise,
      :space,
    ])
  }
}

test "wherever the beam is, the bars are in the order of their rays on the screen" {
  var game = start(2)
  steps = each(0..24)
  _ = game.press("{right.repeat(steps)} ")
  notes = Notepad { allowance: 3, beam: 15 * steps, scanned: [15 * steps % 180] }
  expect_scanner(game.settle(), notes, game.peek().contents)
}

type Keys = List<Key> where it.size <= 30

test "after any keys, the scanner shows what a player's notes would say" (keys: Keys, seed: u8) {
  set_time_limit(120s)
  var game = start(seed)
  expect_scanner_follows(edit game, keys)
}

test "with any jam too, the scanner follows a player's notes" (
  keys: Keys,
  seed: u8,
  jam: beam.Direction,
) {
  set_time_limit(120s)
  var game = start(seed, jam_degrees: 15 * jam)
  expect_scanner_follows(edit game, keys, jam_degrees: 15 * jam)
}

test "the top line names the jam at every crate, wherever the beam is, and hides nothing" {
  set_time_limit(120s)
  has_colors = each(true, false)
  for at, dealt in every_crate(7, jam_degrees: 135) {
    var game = dealt.fork(has_colors: has_colors)
    level = game.app.shift.level
    header = "Crate {at + 1} of 8: {level.title} Power {"■ ".repeat(level.allowance)}135° jammed "
      + "Score {game.app.shift.score()}"
    expect readback.squeezed_lines(game.text())[0] == header
    for keys in [right, "{up}{right}{right} ", "1c"] {
      expect readback.squeezed_lines(game.press(keys))[0] == header
    }
  }
}

test "a kettle's spout is on the left of its profile, with the beam on either side of the top" {
  var game = start(2)
  expect game.app.shift.round.lineup()[game.peek().answer].name() == "kettle Mk 1"

  // Column 13 is under the thin spout, and column 26 is under the far side of the body.
  _ = game.press(each("", right, left) + " ")
  screen = readback.read(game.settle())
  expect 0 < screen.bar_height(13, 20) < screen.bar_height(26, 20)
}

test "the screen shows exactly the picture of the scans, with or without the filter" {
  var game = start()
  _ = game.press(" {up} {right}")
  scans = copy game.app.shift.round.scans

  // The rays are still over it.
  expect not game.screen().shows_picture(picture.sharpened(scans))
  expect readback.read(game.wait(1s)).shows_picture(picture.sharpened(scans))
  expect game.press("f").contains("raw smear")
  expect game.screen().shows_picture(picture.smeared(scans))
}

test "the line of keys is whole on the smallest screen" {
  var game = at_crate(4)
  for (keys, table_key) in [("1", "c compare"), ("c", "c lineup")] {
    _ = game.press(keys)
    expect game.line_of_keys()
      == "←→ swing  Space scan  1-4 pick  {table_key}  Enter open  f filter  ? help  q quit"
  }
}

test "an open crate's line of keys offers the next crate, or at the last the end of the shift" {
  var game = start(7)
  for number in 1..=8 {
    _ = game.press("1\r")
    action = if number < 8 { "next crate" } else { "end the shift" }
    expect game.line_of_keys() == "n {action}  f filter  ? help  q quit"
    _ = game.press("n")
  }
}

test "the message says what's at stake after each scan, and then how the crate went" {
  var game = start(7)
  expect game.message() == "Swing the beam with the arrows, and press Space to scan."
  for (keys, message) in [
    (Text(" "), "Pick by number for 150 points, or spend 25 on another scan."),
    ("{up} ", "Pick by number for 125 points, or spend 25 on another scan."),
    ("{right} ", "That was the last scan. Pick by number, for 100 points."),
    ("1\r", "Right! 100 points, with 0 scans to spare."),
  ] {
    _ = game.press(keys)
    expect game.message() == message
  }
}
