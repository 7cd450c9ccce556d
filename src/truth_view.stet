// Draws what an opened crate really held, at the same scale as the picture beside it.
import extra/tui { Frame }
import ./beam
import ./grid { Cell, Contents }
import ./items { Item }
import ./layout { Layout }
import ./paint { Area, Ink }
import ./scanner_view
import ./sealed { Truth }

// The real item is light and everything else is dark, so that its shape stands out even in a miss.
pub const item_ink = Ink(231, 4)
pub const overlooked_ink = Ink(120, 4, '#')
pub const imagined_ink = Ink(88, 1, 'x')

table packing_ink(density: grid.Density) -> Ink {
  0     => Ink(16, 0)
  1     => Ink(234, 0, '·')
  2..=3 => Ink(236, 0, '·')
  4..=5 => Ink(101, 1, '▒')
  6..=7 => Ink(137, 1, '▒')
  8     => Ink(179, 1, '▒')
}

// After a miss, the inks show where the named item and the real one differ.
fn ink_at(cell: Cell, contents: Contents, answer: Item, named: Item) -> Ink {
  match (answer.fills(cell), named.fills(cell)) {
    (true, true) => item_ink
    (true, false) => overlooked_ink
    (false, true) => imagined_ink
    (false, false) => packing_ink(contents[cell])
  }
}

pub fn draw(edit frame: Frame, layout: Layout, truth: Truth, answer: Item, named: Item) {
  area = Area { ..layout.scanner, left: layout.beside.left }
  scanner_view.draw_crate(
    edit frame,
    area,
    layout,
    (cell, _, _) => ink_at(cell, truth.contents, answer, named),
    (_, _, _) => none,
  )

  top = area.bottom()
  paint.centered(edit frame, area, top, "Inside: the {answer.name()}")
  if named == answer { return }

  angles = truth.checked_angles.map(direction => "{beam.degrees(direction)}°").join(" ")
  draw_legend(edit frame, layout, top + 1, overlooked_ink, "there, but not in your pick")
  draw_legend(edit frame, layout, top + 2, imagined_ink, "in your pick, but not there")
  paint.centered(edit frame, area, top + 3, "Solvable at {angles}", paint.muted)
}

fn draw_legend(edit frame: Frame, layout: Layout, row: Int, ink: Ink, meaning: Str) {
  left = layout.beside.left + (layout.beside.columns - paint.legend_width(meaning)) / 2
  paint.legend(edit frame, left, row, layout.has_colors, ink, meaning)
}
