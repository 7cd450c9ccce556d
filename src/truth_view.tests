import random
import ./game { escape, every_crate, right, sizes, start, up }
import ./items { Kind, Model }
import ./levels { Level }
import ./picture
import ./readback { Screen }
import ./scan

// The colors of air, straw and scrap, by density.
const packing_colors: [u8; 9] = [16, 234, 236, 236, 101, 101, 137, 137, 179]

fn expected_colors(contents: Contents, answer: Item, named: Item) -> List<u8> {
  List.filled_by(784, cell => {
    if answer.fills(cell) {
      expect contents[cell] == 8
      if named.fills(cell) { item_ink.color } else { overlooked_ink.color }
    } else if named.fills(cell) {
      imagined_ink.color
    } else {
      packing_colors[contents[cell]]
    }
  })
}

test "every crate opens beside the player's picture, with its packing, at every zoom" {
  set_time_limit(120s)
  size = each(sizes)
  for dealt in every_crate(3) {
    (truth, lineup) = (dealt.peek(), dealt.app.shift.round.lineup())
    scans = [scan.measure(truth.contents, 0), scan.measure(truth.contents, 7)]
    seen = picture.sharpened(scans)
    for pick, named in lineup {
      // It's opened while a scan is still being wiped in, and the rays are over the picture.
      var game = dealt.fork(size)
      text = game.press(" {up}{right} {right}{pick + 1}\r")
      screen = game.screen()
      expect screen.shows_picture(seen)
      expect screen.cell_colors(:right)
        == expected_colors(truth.contents, lineup[truth.answer], named)

      (picture_at, truth_at) = (screen.find_crate(:left), screen.find_crate(:right))
      expect picture_at.side == truth_at.side and picture_at.top == truth_at.top

      is_miss = pick != truth.answer
      angles = truth.checked_angles.map(direction => "{direction * 15}°").join(" ")
      expect text.contains("Inside: the {lineup[truth.answer].name()}")
      expect text.contains("A miss: you named the {named.name()}.") == is_miss
      expect text.contains("Solvable at {angles}") == is_miss
    }
  }
}

test "the legend's colors are those of the marks" {
  var game = start(size: each(sizes))
  _ = game.press("{2 - game.peek().answer}\r")
  screen = game.screen()
  for (meaning, ink) in [("there, but not", overlooked_ink), ("in your pick, but", imagined_ink)] {
    (column, row) = screen.find(meaning) else panic("a miss has a legend")
    expect screen.pixel(column - 2, 2 * row) == ink.color
  }
}

test "the item and the marks can't be taken for packing, or for each other" {
  marks = [item_ink, overlooked_ink, imagined_ink]
  expect Set.of(marks.map(ink => ink.color)).size == 3
    and Set.of(marks.map(ink => ink.symbol)).size == 3
  packing = packing_ink(each(0..=8))
  expect marks.all(ink => ink.color != packing.color)
}

// Returns the character that the legend gives for this meaning.
fn legend_glyph(screen: Screen, meaning: Str) -> Char {
  (column, row) = screen.find(meaning) else panic("a miss has a legend")
  screen.glyphs[row][column - 2]
}

test "without colors, a miss marks an anchor's flukes and feet, and not the scrap" {
  var game = every_crate(1676)[7].fork(has_colors: false)
  expect game.press("3\r").contains("Inside: the anchor Mk 1")

  screen = game.screen()
  inside = screen.glyphs[3..16].flat_map(row => copy row[46..74])

  // Each fluke takes up five characters, and each foot three.
  expect inside.count(glyph => glyph == legend_glyph(screen, "there, but not")) == 10
  expect inside.count(glyph => glyph == legend_glyph(screen, "in your pick, but")) == 6
}

// Opens a crate without colors, and expects each character to say what's in its two pixels.
fn expect_readable(answer: Item, named: Item, packing: Contents, size: (Int, Int)) {
  truth = Truth { answer: 0, contents: answer.packed_in(packing), checked_angles: [] }
  colored = layout.of(size.0, size.1) else panic("it's large enough")
  var frame = Frame.new(size)
  paint.clear(edit frame)
  draw(edit frame, colored, truth, answer, named)
  crate = readback.read(frame).find_crate(:right)
  draw(edit frame, Layout { ..colored, has_colors: false }, truth, answer, named)
  screen = readback.read(frame)
  overlooked = legend_glyph(screen, "there, but not")
  imagined = legend_glyph(screen, "in your pick, but")

  // The characters that are used for each thing. A row that's half wall is left out.
  var glyphs_for = Map<Text, Set<Char>>()
  for y in crate.top % 2..crate.side - 1 by 2 {
    for x in 0..crate.side {
      cells = [crate.cell(x, y), crate.cell(x, y + 1)]
      densest = max(packing[cells[0]], packing[cells[1]])
      thing = match (answer.fills(cells[0]), answer.fills(cells[1])) {
        _ if cells.any(cell => answer.fills(cell) and not named.fills(cell)) => "overlooked"
        (true, true) => "item"
        (true, false) => "item above"
        (false, true) => "item below"
        _ if cells.any(cell => named.fills(cell)) => "imagined"
        _ => if densest >= 4 { "scrap" } else if densest > 0 { "straw" } else { "air" }
      }

      glyph = screen.glyphs[(crate.top + y) / 2][crate.left + x]
      glyphs_for.get_or_insert(thing, Set()).add(glyph)
    }
  }

  // Each thing has one character, which nothing else has.
  expect glyphs_for.all((_, glyphs) => glyphs.size == 1)
  glyph_for = Map.of_pairs(glyphs_for.map((thing, glyphs) => (thing, glyphs.keys()[0])))
  expect Set.of(glyph_for.values()).size == glyph_for.size
  expect glyph_for.get("item") == '█' and glyph_for.get("air") is none | some(' ')

  // Each way in which the two differ is marked, as the legend says.
  all_cells = List.filled_by(784, cell => Cell(cell))
  if all_cells.any(cell => answer.fills(cell) and not named.fills(cell)) {
    expect glyph_for.get("overlooked") == overlooked
  }

  if all_cells.any(cell => named.fills(cell) and not answer.fills(cell)) {
    expect glyph_for.get("imagined") == imagined
  }
}

test "without colors, any miss can be read from the opened crate" (
  answer: Item,
  named: Item,
  level: Level,
  seed: u8,
) {
  if answer == named { return }

  var rng = random.new(seed)
  packing = level.random_packing([answer, named], edit rng)
  for size in sizes { expect_readable(answer, named, packing, size) }
}

test "without colors, every miss between twins can be read on the smallest screen" {
  kind = each(Kind.all)
  twins = Model.all.map(model => Item { kind, model })
  var rng = random.new(1)
  packing = Level.last_call.random_packing(twins, edit rng)
  for answer in twins {
    for named in twins {
      if answer != named { expect_readable(answer, named, packing, (80, 24)) }
    }
  }
}

test "opening the crate shows what was scanned, beside the player's picture" {
  var game = start(each(1, 2))
  truth = game.peek()
  screen = game.press(" {up} {right}{truth.answer + 1}\r")
  expect screen.contains("Right! 125 points") and screen.contains("Score 125")
  expect screen.contains("Inside: the {game.app.shift.round.lineup()[truth.answer].name()}")

  opened = game.screen()
  shown: Contents = opened.cell_colors(:right).map(color => {
    if color == item_ink.color { 8 } else { 0 }
  })

  expect shown == truth.contents
  expect opened.shows_picture(picture.sharpened([scan.measure(shown, 0), scan.measure(shown, 6)]))
}

test "a miss shows where the named item differs, and which angles would have worked" {
  var game = start()
  truth = game.peek()
  screen = game.press(" {2 - truth.answer}\r")
  expect screen.contains("A miss") and screen.contains("Score 0")
  expect screen.contains(
    "Solvable at {truth.checked_angles[0] * 15}° {truth.checked_angles[1] * 15}° {truth.checked_angles[2] * 15}°"
  )

  named = copy game.app.shift.round.lineup()[1 - truth.answer]
  for cell, color in game.screen().cell_colors(:right) {
    is_there = truth.contents[cell] == 8
    expect (color == overlooked_ink.color) == (is_there and not named.fills(cell))
    expect (color == imagined_ink.color) == (named.fills(cell) and not is_there)
  }

  expect game.press(" {truth.answer + 1}\r") == screen
}

test "on the smallest screen, the picture and the opened crate have a pixel for each cell" {
  var game = start()
  picture_at = readback.Square { left: 6, top: 5, side: 28 }
  expect game.screen().find_crate(:left) == picture_at

  _ = game.press("1\r")
  screen = game.screen()
  expect screen.find_crate(:left) == picture_at
  expect screen.find_crate(:right) == readback.Square { ..picture_at, left: 46 }
}

test "on an open crate, f changes the picture alone, and the help brings back the same screen" {
  var game = start(7)
  _ = game.press(" {up} 1\r")
  expect game.message() == "Right! 125 points, with 1 scan to spare."
  scans = [beam.Direction(0), 6].map(direction => scan.measure(game.peek().contents, direction))
  opened = game.screen()
  expect not opened.shows_picture(picture.smeared(scans))

  expect game.press("f").contains("Beam 90° · profile 90° · raw smear")
  raw = game.screen()
  expect raw.shows_picture(picture.smeared(scans))
  expect raw.cell_colors(:right) == opened.cell_colors(:right)
  expect raw.glyphs[0] == opened.glyphs[0] and game.text().contains("Score 125")

  expect game.press("?").contains("? back to the game")
  _ = game.press(escape)
  expect game.screen() == raw
}
