import random
import ./game { Game, every_crate, right, sizes, start, up }
import ./readback { Screen }

// Returns how light one of the terminal's numbered colors looks, from 0 to 100. This is CIE L*.
fn lightness(color: u8) -> F64 {
  (levels, at) = ([0, 95, 135, 175, 215, 255], Int(color) - 16)
  luminance = if color >= 232 {
    linear(8 + 10 * (Int(color) - 232))
  } else {
    0.2126 * linear(levels[at / 36])
      + 0.7152 * linear(levels[at / 6 % 6])
      + 0.0722 * linear(levels[at % 6])
  }

  if luminance > 0.008856 { 116.0 * luminance.pow(1.0 / 3.0) - 16.0 } else { 903.3 * luminance }
}

// Undoes sRGB's gamma.
fn linear(level: Int) -> F64 {
  share = F64(level) / 255.0
  if share > 0.04045 { ((share + 0.055) / 1.055).pow(2.4) } else { share / 12.92 }
}

test "the shades go from black to white, and each is lighter than the one before" {
  expect shades[0].color == 16 and shades[11].color == 231
  shade = each(1..12)
  expect lightness(shades[shade].color) > lightness(shades[shade - 1].color)
  expect shades[shade].tone >= shades[shade - 1].tone
}

// The fairness check counts on this.
test "shades that are four apart look plainly different, with or without colors" {
  shade = each(4..12)
  expect lightness(shades[shade].color) - lightness(shades[shade - 4].color) >= 30.0
  expect shades[shade].tone > shades[shade - 4].tone
}

// Returns which of the crate's sides have this ink at their middle, this many cells out. They go
// clockwise from the top.
fn sides_with(screen: Screen, ink: Ink, cells_out: Int) -> List<Bool> {
  crate = screen.find_crate(:left)
  (out, middle) = (cells_out * crate.side / 28, crate.side / 2)
  far = crate.side - 1 + out
  [(middle, -out), (far, middle), (middle, far), (-out, middle)].map(((x, y)) => {
    screen.pixel(crate.left + x, crate.top + y) == ink.color
  })
}

test "the lamp follows the arrows, and the wall is marked where a scan went through" {
  var game = start(size: each(sizes))
  _ = game.press(up)
  aimed = game.screen()
  expect sides_with(aimed, lamp, 2) == [false, true, false, false]
  expect sides_with(aimed, scanned_mark, 1) == [false, false, false, false]

  _ = game.press(" {right.repeat(6)}")
  scanned = readback.read(game.settle())
  expect sides_with(scanned, lamp, 2) == [false, false, true, false]
  expect sides_with(scanned, scanned_mark, 1) == [false, true, false, true]
}

// Takes the checked angles, and expects the screen without colors to side with the answer in three
// quarters of the cells where it differs from each decoy, as NOTES.md asks of the picture.
fn expect_solvable_without_colors(dealt: Game, size: (Int, Int)) {
  (truth, lineup) = (dealt.peek(), dealt.app.shift.round.lineup())
  var game = dealt.fork(size)
  for direction in truth.checked_angles {
    _ = game.press("{right.repeat(direction - game.app.position)} ")
  }

  crate = readback.read(game.settle()).find_crate(:left)
  game.has_colors = false
  looks = game.screen().looks(crate)

  answer = lineup[truth.answer]
  for decoy in lineup {
    disputed = List
      .filled_by(784, cell => Cell(cell))
      .filter(cell => answer.fills(cell) != decoy.fills(cell))
    won = disputed.count(cell => looks[cell] == if answer.fills(cell) { :solid } else { :empty })
    expect 4 * won >= 3 * disputed.size
  }
}

test "without colors, the checked angles tell an anchor's flukes from its feet" {
  expect_solvable_without_colors(every_crate(1676)[7], (80, 24))
}

test "without colors, the checked angles show the answer at every crate and zoom" {
  set_time_limit(120s)
  size = each(sizes)
  for dealt in every_crate(10) { expect_solvable_without_colors(dealt, size) }
}

// So what the fairness check counts as looking right does look right, on any terminal.
test "without colors, a shade from 7 up looks solid and one up to 4 looks empty" (seed: u8) {
  var rng = random.new(seed)
  picture: Picture = List.filled_by(784, _ => rng.between(0, 11))
  scanner = Scanner { picture, scanned: [0, 3], beam: 0, is_aiming: false }
  for (columns, rows) in sizes {
    colored = layout.of(columns, rows) else panic("it's large enough")
    var frame = Frame.new((columns, rows))
    paint.clear(edit frame)
    draw(edit frame, colored, scanner)
    crate = readback.read(frame).find_crate(:left)
    draw(edit frame, Layout { ..colored, has_colors: false }, scanner)
    for cell, look in readback.read(frame).looks(crate) {
      if picture[cell] >= 7 { expect look is :solid }
      if picture[cell] <= 4 { expect look is :empty }
    }
  }
}
