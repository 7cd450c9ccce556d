import ./game { every_crate, sizes }
import ./items { Kind, Model }
import ./readback { Screen }

fn label(number: Int, item: Item) -> Text { "[{number}] {item.kind.name} Mk {Int(item.model) + 1}" }

// Returns which pixels this item takes up in a crate of this size, leaving out the five cells
// around its square. So a silhouette is compared with the thing that would be scanned.
fn shape_in_crate(item: Item, crate_side: Int) -> List<List<Bool>> {
  contents = item.packed_in(List.filled(784, 0))
  width = 18 * crate_side / 28
  List.filled_by(width, y => List.filled_by(width, x => {
    contents[(5 + y * 28 / crate_side) * 28 + 5 + x * 28 / crate_side] == 8
  }))
}

// Returns whether this shape stands on the label, in this ink.
fn stands_over(screen: Screen, label: Str, shape: [List<Bool>], ink: Ink) -> Bool {
  corner = screen.find_over(label, shape.size, (x, y, color) => (color == ink.color) == shape[y][x])
  corner is not none
}

fn expect_lineup(screen: Screen, lineup: [Item], pick: Size?, crate_side: Int) {
  for at, item in lineup {
    (ink, text) = (if pick == at { paint.accent } else { silhouette }, label(at + 1, item))
    expect stands_over(screen, text, shape_in_crate(item, crate_side), ink)
    expect (screen.find("> {text} <") is not none) == (pick == at)

    // Nothing touches the label from below, where it could pass for that silhouette's.
    (column, row) = screen.find(text) else panic("it was just found")
    for x in column..column + text.size {
      expect screen.pixel(x, 2 * row + 2) != silhouette.color
      expect screen.pixel(x, 2 * row + 2) != paint.accent.color
    }
  }
}

test "each silhouette stands over its own label, at the picture's scale, and its key picks it" {
  set_time_limit(120s)
  size = each(sizes)
  for dealt in every_crate(4) {
    lineup = dealt.app.shift.round.lineup()
    var game = dealt.fork(size)
    screen = game.screen()
    crate_side = screen.find_crate(:left).side
    expect_lineup(screen, lineup, none, crate_side)
    for at, item in lineup {
      expect game.press("{at + 1}").contains("Enter names the {item.name()} and")
      expect_lineup(game.screen(), lineup, at, crate_side)
    }
  }
}

test "every item's silhouette is drawn whole, with room for its label" {
  (kind, (columns, rows)) = (each(Kind.all), each(sizes))
  lineup = Model.all.map(model => Item { kind, model })
  layout = layout.of(columns, rows) else panic("it's large enough")
  for pick in 0..4 {
    var frame = Frame.new((columns, rows))
    paint.clear(edit frame)
    draw(edit frame, layout, lineup, pick, Set())
    expect_lineup(readback.read(frame), lineup, pick, layout.zoom.pixels(28))
  }
}

// Returns the characters of a silhouette's rows, given where its label starts.
fn glyphs_over(screen: Screen, label: Str, crate_side: Int) -> List<Char> {
  (column, row) = screen.find(label) else panic("there's no label like {label}")
  screen.glyphs[row - 9 * crate_side / 28..row].flat_map(
    line => copy line[column..column + label.size]
  )
}

test "a struck candidate keeps its place, dimmed and marked, with or without colors" {
  set_time_limit(120s)
  size = each(sizes)
  for dealt in every_crate(4) {
    lineup = dealt.app.shift.round.lineup()
    var game = dealt.fork(size)
    before = game.screen()
    crate_side = before.find_crate(:left).side
    _ = game.press("1c" + "x".repeat(lineup.size - 1))
    screen = game.screen()
    game.has_colors = false
    plain = game.screen()
    for at in 1..lineup.size {
      text = "x {label(at + 1, lineup[at])}"
      expect stands_over(screen, text, shape_in_crate(lineup[at], crate_side), dimmed)
      (column, row) = before.find(label(at + 1, lineup[at])) else panic("it has a label")
      expect screen.find(text) == (column - 1, row) and plain.find(text) == (column - 1, row)

      shading = glyphs_over(plain, text, crate_side)
      expect shading.has('▒') and shading.all(glyph => glyph is ' ' | '░' | '▒')
    }
  }
}
