// Tests that whole screens come out right on a terminal without colors.
import ./game { Game, every_crate, right, sizes, start, up }
import ./readback

test "without colors, the picture is drawn with shading characters" {
  var game = start()
  game.has_colors = false
  _ = game.press(" {up} ")
  rows = game.wait(1s).text().lines().map(line => line.char_list())
  inside = Set.of(rows[3..16].flat_map(row => copy row[6..34]))
  expect inside.has_all(Set.of(" ░▒▓█".char_list()))
}

// How much of a character each color fills on a terminal that lacks it, from 0 to 4.
table tone_of(color: u8) -> Int {
  16 or 233 or 234 or 236                      => 0
  17 or 18 or 24 or 88 or 94 or 101 or 137 or 179 => 1
  25 or 31 or 100                              => 2
  38 or 45 or 215                              => 3
  87 or 120 or 159 or 220 or 226 or 231 or 250 => 4
  else                                         => panic("{color} has no tone")
}

// The opened crate's marks and packing have characters of their own.
table symbol_of(color: u8) -> Char? {
  120               => '#'
  88                => 'x'
  101 or 137 or 179 => '▒'
  234 or 236        => '·'
  else              => none
}

// The other tests read the colored screen back cell for cell, so this carries them over.
fn expect_same_without_colors(game: Game, size: (Int, Int)) {
  var colored = game.fork(size), plain = game.fork(size, has_colors: false)
  (screen, shaded) = (colored.screen(), plain.screen())
  glyphs = readback.shadings.map(line => line.char_list())
  for row, line in screen.glyphs {
    expect shaded.glyphs[row] == List.filled_by(line.size, x => {
      (some(upper), some(lower)) =
        (screen.pixel(x, 2 * row), screen.pixel(x, 2 * row + 1)) else return line[x]

      lightest =
        [upper, lower].filter(color => tone_of(color) == max(tone_of(upper), tone_of(lower)))
      lightest.filter_map(color => symbol_of(color)).first()
        else glyphs[tone_of(upper)][tone_of(lower)]
    })

    expect shaded.styles[row].all(style => style.background == :numbered(233))
  }
}

test "without colors, every crate's screens are the same ones in shading characters" {
  set_time_limit(120s)
  size = each(sizes)
  for dealt in every_crate(8) {
    var game = dealt.fork()
    miss = (game.peek().answer + 1) % game.app.shift.round.lineup().size
    _ = game.settle()
    expect_same_without_colors(game, size)
    for keys in ["{right} {up} ", "f{miss + 1}", "f\r"] {
      _ = game.press(keys)
      _ = game.settle()
      expect_same_without_colors(game, size)
    }
  }
}
