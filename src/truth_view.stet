// Draws what an opened crate really held, at the same scale as the picture beside it.
import extra/tui { Frame }
import ./beam
import ./grid { Cell, Contents }
import ./items { Item }
import ./layout { Layout }
import ./paint { Area, Ink }
import ./scanner_view
import ./sealed { Truth }

pub const item_ink: Ink = 231
pub const overlooked_ink: Ink = 83
pub const imagined_ink: Ink = 160

// For each density, from air through straw to scrap metal.
pub const packing_inks: [Ink; 9] = [16, 235, 58, 100, 101, 137, 138, 144, 180]

// After a miss, the colors show where the named item and the real one differ.
fn ink_at(cell: Cell, contents: Contents, answer: Item, named: Item) -> Ink {
  match (answer.fills(cell), named.fills(cell)) {
    (true, true) => item_ink
    (true, false) => overlooked_ink
    (false, true) => imagined_ink
    (false, false) => packing_inks[contents[cell]]
  }
}

pub fn draw(edit frame: Frame, layout: Layout, truth: Truth, answer: Item, named: Item) {
  area = Area { ..layout.scanner, left: layout.beside.left }
  scanner_view.draw_crate(
    edit frame,
    area,
    layout.zoom,
    (cell, _, _) => ink_at(cell, truth.contents, answer, named),
    (_, _, _) => none,
  )

  top = area.bottom()
  paint.centered(edit frame, area, top, "Inside: the {answer.name()}")
  if named == answer { return }

  angles = truth.plan.map(direction => "{beam.degrees(direction)}°").join(" ")
  paint.centered(edit frame, area, top + 1, "green: there, but not in your pick", overlooked_ink)
  paint.centered(edit frame, area, top + 2, "red: in your pick, but not there", paint.alarm)
  paint.centered(edit frame, area, top + 3, "{angles} would show it", paint.muted)
}
