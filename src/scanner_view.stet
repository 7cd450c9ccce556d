// Draws the crate in the scanner, with the beam around it.
import extra/tui { Frame }
import ./beam { Position }
import ./grid { Cell }
import ./paint { Area, Ink }

// The pixels beside and above the crate's cells, which hold its wall and the beam.
const side_margin = 6
const top_margin = 3
pub const width = grid.side + 2 * side_margin
pub const height = grid.side + 2 * top_margin

const wall: Ink = 94
const lamp: Ink = 226
const ray: Ink = 142

// Only a few rays are drawn, this many cells apart.
const ray_spacing = 7.0
const lamp_radius = 3.0

// Draws the crate's wall, with `inside` for its cells and `outside` for what's around it. Both use
// the crate's own columns and rows.
pub fn draw_crate(
  edit frame: Frame,
  area: Area,
  inside: fn(Cell) -> Ink,
  outside: fn(Int, Int) -> Ink,
) {
  paint.image(edit frame, area, width, height, (column, row) => {
    (x, y) = (column - side_margin, row - top_margin)
    if grid.cell_at(x, y) is some(cell) { return inside(cell) }
    if -1 <= x <= grid.side and -1 <= y <= grid.side { wall } else { outside(x, y) }
  })
}

// Returns the color of the lamp or a ray, if there's one at this column and row of the crate.
pub fn beam_ink(position: Position, x: Int, y: Int) -> Ink? {
  offset = beam.offset(position, x, y)
  is_outside = grid.cell_at(x, y) is none
  if is_outside and offset.toward_lamp > 0.0 and offset.across.abs() < lamp_radius { return lamp }

  nearest_ray = ((offset.across / ray_spacing).floor() + 0.5) * ray_spacing
  if (offset.across - nearest_ray).abs() < offset.shadow_width / 2.0 { ray } else { none }
}

test "the lamp is on the side that the beam comes from" {
  expect beam_ink(0, 14, -2) == lamp and beam_ink(0, 14, 29) is none
  expect beam_ink(18, -2, 14) == lamp and beam_ink(18, 29, 14) is none
}

test "rays run straight through the crate" {
  expect beam_ink(0, 10, each(-3..31)) == ray
  expect beam_ink(0, 9, 5) is none
}
