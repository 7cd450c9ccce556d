import ./game { Game, at_crate, escape, every_crate, right, sizes, start, up }
import ./readback { Screen }

type Part = outside | shared | unshared

// A pixel of a silhouette on the table, and the color that it should have.
data Pixel { part: Part, color: u8 }

// Works out one silhouette's rows from what would be in the crate. `colors` has a color for each
// of the crate's cells, for where only this item is.
fn expected_pixels(item: Item, other: Item, colors: [u8], crate_side: Int) -> List<List<Pixel>> {
  width = 18 * crate_side / 28
  List.filled_by(width, y => List.filled_by(width, x => {
    cell = (5 + y * 28 / crate_side) * 28 + 5 + x * 28 / crate_side
    match (item.fills(cell), other.fills(cell)) {
      (false, _) => Pixel { part: :outside, color: 233 }
      (true, true) => Pixel { part: :shared, color: 245 }
      (true, false) => Pixel { part: :unshared, color: colors[cell] }
    }
  }))
}

const highlighted = List.filled(784, u8(208))

// Returns the character that a terminal without colors should show for these two pixels.
fn expected_glyph(upper: Pixel, lower: Pixel) -> Char {
  tone = [upper, lower].map(pixel => {
    if pixel.color == 208 { return 4 }
    scanner_view.shades.first_where(ink => ink.color == pixel.color)?.tone else 0
  })

  (over, under) = match (upper.part, lower.part) {
    (:shared, :unshared) => (tone[1], tone[1])
    (:unshared, :shared) => (tone[0], tone[0])
    (:shared, _) | (_, :shared) => return '#'
    else => (tone[0], tone[1])
  }

  readback.shadings[over].char_list()[under]
}

// Expects the table to show these two, by their numbers, both with colors and without. Returns the
// colors of each one's unshared pixels.
fn expect_pair(edit game: Game, pick: Int, rival: Int, colors: [u8]) -> List<List<u8>> {
  game.has_colors = false
  plain = game.screen()
  game.has_colors = true
  screen = game.screen()
  expect screen.compared() == (pick, rival) and plain.compared() == (pick, rival)

  (lineup, crate_side) = (game.app.shift.round.lineup(), screen.find_crate(:left).side)
  [(pick, rival), (rival, pick)].map(((number, other)) => {
    pixels = expected_pixels(lineup[number - 1], lineup[other - 1], colors, crate_side)
    label = "[{number}] {lineup[number - 1].name()}"
    (left, top) = screen.find_over(label, pixels.size, (x, y, color) => color == pixels[y][x].color)
      else panic("the silhouette over {label} is wrong")
    for y in 0..pixels.size by 2 {
      for x, upper in pixels[y] {
        lower = if y + 1 < pixels.size {
          pixels[y + 1][x]
        } else {
          Pixel { part: :outside, color: 233 }
        }

        expect plain.glyphs[(top + y) / 2][left + x] == expected_glyph(upper, lower)
      }
    }

    pixels.flat_map(row => row.filter(pixel => pixel.part is :unshared).map(pixel => pixel.color))
  })
}

test "c needs a pick, and then highlights where a kettle and an anchor differ" {
  var game = at_crate(1)
  refused = game.press("c")
  expect refused.contains("Pick by number first") and refused.contains("[2] anchor Mk 3")
  expect game.compared() is none

  expect not game.press("1c").contains("Pick by number first")
  expect expect_pair(edit game, 1, 2, highlighted).map(cells => cells.size) == [118, 48]
}

test "Tab goes round the rivals, a number keeps the rival, and picking the rival swaps the two" {
  var game = at_crate(4)
  tabs = [("3c", (3, 4)), ("\t", (3, 1)), ("\t", (3, 2)), ("\t", (3, 4))]
  for (keys, pair) in tabs[..] + [("4", (4, 3)), ("1", (1, 3)), ("1", (1, 3))] {
    _ = game.press(keys)
    _ = expect_pair(edit game, pair.0, pair.1, highlighted)
  }
}

fn shade_of(color: u8) -> Int {
  scanner_view.shades.find_where(ink => ink.color == color) else panic("it isn't a shade")
}

test "after a scan, the real key's teeth are the brighter ones, and Enter names the pick" {
  var game = at_crate(4), without_table = at_crate(4)
  _ = game.press("3c ")
  sharpened = readback.read(game.settle()).cell_colors(:left)
  [decoy, real] = expect_pair(edit game, 3, 4, sharpened) else panic("there are two")
  expect decoy.size == 8 and real.size == 8
  expect real.all(bright => decoy.all(dark => shade_of(bright) > shade_of(dark)))

  expect game.press("f").contains("raw smear")
  raw = game.screen().cell_colors(:left)
  expect expect_pair(edit game, 3, 4, raw) != [decoy, real]

  expect game.press("4\r").contains("Right! 200 points")
  _ = without_table.press("3 f4\r")
  expect game.render().runs() == without_table.render().runs()
  _ = game.press("c")
  expect game.render().runs() == without_table.render().runs()
}

test "unshared cells keep pace with a scan's wipe, and never show the aiming rays" {
  var game = at_crate(1)
  _ = game.press("1c ")
  halfway = readback.read(game.wait(200ms)).cell_colors(:left)
  _ = expect_pair(edit game, 1, 2, halfway)
  whole = readback.read(game.settle()).cell_colors(:left)

  _ = game.press(right)
  expect halfway != whole and game.screen().cell_colors(:left) != whole
  _ = expect_pair(edit game, 1, 2, whole)
}

test "at every crate and zoom, the table shows the pair at the picture's scale, in its shades" {
  set_time_limit(120s)
  size = each(sizes)
  for at, dealt in every_crate(3) {
    var game = dealt.fork(size)
    count = game.app.shift.round.lineup().size
    (pick, rival) = (at % count + 1, (at + 1) % count + 1)
    _ = game.press("{pick}c")
    _ = expect_pair(edit game, pick, rival, highlighted)
    _ = game.press("{right} {up} ")
    _ = expect_pair(edit game, pick, rival, readback.read(game.settle()).cell_colors(:left))
  }
}

test "shared cells and highlighted ones look like none of the picture's shades" {
  ink = each(shared_ink, highlight)
  expect scanner_view.shades.all(shade => shade.color != ink.color)
}

fn at_0_and_90(edit game: Game) -> (Int, Int) {
  listed = game.ratings()
  (listed[0].percent, listed[6].percent)
}

// Returns the angles that have the beam's mark, and those that are marked as scanned.
fn marked_angles(edit game: Game) -> (List<Int>, List<Int>) {
  (listed, angles) = (game.ratings(), List.filled_by(12, direction => 15 * direction))
  (
    angles.filter(angle => listed[angle / 15].is_beam),
    angles.filter(angle => listed[angle / 15].is_scanned),
  )
}

test "the ratings are the pair's, whichever of them is the pick" {
  var kettle = at_crate(1), keys = at_crate(4)
  _ = kettle.press("1c")
  expect at_0_and_90(edit kettle) == (64, 76)

  _ = keys.press("3c")
  listed = keys.ratings()
  expect at_0_and_90(edit keys) == (100, 0)
  _ = keys.press("4")
  expect keys.compared() == (4, 3) and keys.ratings() == listed
}

test "a direction that's rated 0 is scanned and marked like any other" {
  var game = at_crate(4)
  game.has_colors = each(true, false)
  _ = game.press("1c")
  expect game.compared() == (1, 2) and at_0_and_90(edit game) == (16, 0)
  expect marked_angles(edit game) == ([0], [])
  percents = game.ratings().map(rating => rating.percent)

  expect game.press("{up} ").contains("Power ■ ■ ■ ■ ·")
  expect marked_angles(edit game) == ([90], [90])
  expect game.ratings().map(rating => rating.percent) == percents

  expect game.press(up).contains("Beam 180°") and marked_angles(edit game) == ([0], [90])
  expect game.press(up).contains("Beam 270°") and marked_angles(edit game) == ([90], [90])
  refused = game.press(" ")
  expect refused.contains("already scanned") and refused.contains("Power ■ ■ ■ ■ ·")
}

test "the jammed direction is still rated, and has a mark of its own" {
  var game = start(7, size: each(sizes), jam_degrees: 30), plain = start(7)
  game.has_colors = each(true, false)
  expect game.press("1c").contains("> beam  * scanned  ! jammed")
  listed = game.ratings()
  expect listed[2].percent == 48 and listed[2].is_jammed and listed[0].percent == 64
  expect listed.count(rating => rating.is_jammed) == 1

  _ = plain.press("1c")
  expect listed.map(rating => rating.percent) == plain.ratings().map(rating => rating.percent)

  _ = game.press(" {right}{right} ")
  expect marked_angles(edit game) == ([30], [0]) and game.ratings()[2].is_jammed
}

test "at every crate and zoom, each direction has its rating, and a bar that grows with the zoom" {
  set_time_limit(120s)
  (size, full_bar) = [(sizes[0], 7), (sizes[1], 17), (sizes[2], 27), (sizes[3], 37)][each(0..4)]
  for dealt in every_crate(3) {
    var game = dealt.fork(size)
    _ = game.press("1c")
    lineup = copy game.app.shift.round.lineup()
    for direction, listed in game.ratings() {
      expect listed.percent == ratings.rate(lineup[0], lineup[1], direction)
      expect (listed.bar - 1) * 100 < listed.percent * 8 * full_bar <= listed.bar * 100
    }
  }
}

test "x moves on through the padlocks, and Tab goes past those that are struck out" {
  var game = at_crate(6)
  game.has_colors = each(true, false)
  for (keys, rival, percents) in [
    ("1c", 2, (100, 0)),
    ("x", 3, (0, 100)),
    ("x", 4, (43, 58)),
    ("\t", 4, (43, 58)),
  ] {
    _ = game.press(keys)
    expect game.compared() == (1, rival) and at_0_and_90(edit game) == percents
  }

  lineup = game.press(escape)
  expect game.compared() is none and game.struck_out() == [2, 3]
  expect game.press("x") == lineup
  expect game.press("3").contains("> [3] padlock Mk 3 <") and game.struck_out() == [2]
  for (keys, rival) in [("c", 4), ("\t", 1), ("\t", 4)] {
    _ = game.press(keys)
    expect game.compared() == (3, rival)
  }

  _ = game.press(" {right}")
  expect marked_angles(edit game) == ([15], [0])
  game.has_colors = true
  _ = expect_pair(edit game, 3, 4, readback.read(game.settle()).cell_colors(:left))
}

test "the help and a resize leave the table as it was" {
  var game = at_crate(8)
  table_screen = game.press("1cx")
  for closing_key in ["?", escape] {
    expect game.press("?\tx").contains("? back to the game")
    expect game.press(closing_key) == table_screen
  }

  game.session.resize((79, 24))
  expect game.press("\txc").contains("at least 80 by 24")
  game.session.resize((160, 44))
  _ = expect_pair(edit game, 1, 3, highlighted)
  _ = game.press("c")
  expect game.struck_out() == [2]
}

test "the whole table stays beside the scanner, at any size" (wider: u8, taller: u8) {
  set_time_limit(120s)
  (columns, rows) = (80 + Int(wider) % 128, 24 + Int(taller) % 40)
  layout = layout.of(columns, rows) else panic("it's large enough")
  lineup = items.Model.all.map(model => Item { kind: :padlock, model })
  var frame = Frame.new((columns, rows))
  draw(edit frame, layout, LightTable {
    lineup,
    pick: 0,
    rival: 2,
    picture: List.filled(784, 11),
    scanned: [11],
    beam: 11,
  })

  (room, screen) = (layout.beside, frame.text())
  expect screen.contains(">*165°") and screen.contains("Tab next rival  x strike out rival")
  for row, line in screen.lines() {
    if line.is_blank() { continue }

    expect room.top <= row < room.bottom()
    expect line.size - line.trim_start().size >= room.left
    expect line.trim_end().char_count() <= room.left + room.columns
  }
}
