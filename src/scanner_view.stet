// Draws the scanner: the picture with the beam around it, and a scan's profile.
import extra/tui { Frame }
import ./beam { Direction, Position }
import ./grid { Cell }
import ./layout { Layout }
import ./paint { Area, Ink }
import ./picture { Picture }
import ./scan { Scan }

// From black through blue to white. Each is lighter than the one before.
pub const shades: [Ink; 12] = [
  Ink(16, 0),
  Ink(233, 0),
  Ink(17, 1),
  Ink(18, 1),
  Ink(24, 1),
  Ink(25, 2),
  Ink(31, 2),
  Ink(38, 3),
  Ink(45, 3),
  Ink(87, 4),
  Ink(159, 4),
  Ink(231, 4),
]

const wall = Ink(94, 1)
const scanned_mark = Ink(215, 3)
const lamp = Ink(226, 4)
const ray = Ink(100, 2)

// How many cells the lamp reaches out from the crate, counting its wall.
const lamp_depth = 3

pub data Scanner {
  picture: Picture,
  scanned: List<Direction>,
  beam: Position?,
  // The rays hide some of the picture, so they only cross it while the player is aiming.
  is_aiming: Bool,
}

// Where a pixel is, if it isn't in one of the crate's cells.
pub type Outside = on_wall | beyond_wall

// Draws a crate in the middle of the area. `inside` and `outside` get where a pixel is, and then
// its column and row, counted from the crate's first cell. Where `outside` returns none, the wall
// or the backdrop shows.
pub fn draw_crate(
  edit frame: Frame,
  area: Area,
  layout: Layout,
  inside: fn(Cell, Int, Int) -> Ink,
  outside: fn(Outside, Int, Int) -> Ink?,
) {
  zoom = layout.zoom
  (side, thickness) = (zoom.pixels(grid.side), zoom.half_pixels / 2)
  paint.pixels(edit frame, area, layout.has_colors, (column, row) => {
    (x, y) = (column - (area.columns - side) / 2, row - (2 * area.rows - side) / 2)
    if grid.cell_at(zoom.cell(x), zoom.cell(y)) is some(cell) { return inside(cell, x, y) }

    is_wall = -thickness <= min(x, y) and max(x, y) < side + thickness
    place: Outside = if is_wall { :on_wall } else { :beyond_wall }
    outside(place, x, y) else if is_wall { wall } else { paint.backdrop }
  })
}

pub fn draw(edit frame: Frame, layout: Layout, scanner: Scanner) {
  side = layout.zoom.pixels(grid.side)
  draw_crate(
    edit frame,
    layout.scanner,
    layout,
    (cell, x, y) => {
      if scanner.is_aiming and scanner.beam is some(position) and is_ray(position, x, y, side) {
        return ray
      }

      shades[scanner.picture[cell]]
    },
    (place, x, y) => {
      if place is :beyond_wall { return beam_ink(try scanner.beam, x, y, side) }

      is_marked =
        scanner.scanned.any(direction => beam.offset(direction, x, y, side).across.abs() < 1.0)
      if is_marked { scanned_mark } else { none }
    },
  )
}

// Returns the color of the lamp or a ray at this pixel, around a crate that's `side` pixels wide.
fn beam_ink(position: Position, x: Int, y: Int, side: Int) -> Ink? {
  offset = beam.offset(position, x, y, side)
  cells_from_crate = max(-min(x, y), max(x, y) - side + 1) * grid.side / side
  is_facing = offset.toward_lamp > 0.0 and offset.across.abs() < F64(side) / 9.0
  if is_facing and cells_from_crate <= lamp_depth { return lamp }
  if is_ray(position, x, y, side) { ray } else { none }
}

// Only four of the rays are drawn, each a pixel wide.
fn is_ray(position: Position, x: Int, y: Int, side: Int) -> Bool {
  offset = beam.offset(position, x, y, side)
  distance = offset.across.abs()
  [side / 8, side * 3 / 8].any(at => (distance - F64(at) - 0.5).abs() < offset.shadow_width / 2.0)
}

// Draws a bar for each of a scan's first `rays_shown` rays, in their order on the screen. `peak` is
// the amount that fills the height.
pub fn draw_profile_bars(
  edit frame: Frame,
  layout: Layout,
  taken: Scan,
  rays_shown: Int,
  peak: Int,
  ink: Ink,
) {
  // Past a quarter turn, a scan's first ray is on the right of the crate.
  starts_on_the_right = beam.degrees(taken.direction) > 90
  paint.bars(edit frame, layout.profile, ink, x => {
    bar = layout.zoom.cell(x)
    at = if starts_on_the_right { scan.ray_count - 1 - bar } else { bar }
    if at >= rays_shown { return 0 }
    (taken.profile[at] * 8 * layout.profile.rows).ceil_div(peak)
  })
}

test "the lamp is on the side that the beam comes from" {
  expect beam_ink(0, 14, -2, 28) == lamp and beam_ink(0, 14, 29, 28) is none
  expect beam_ink(18, -2, 14, 28) == lamp and beam_ink(18, 29, 14, 28) is none
}

test "rays run straight through the crate" {
  expect is_ray(0, 10, each(-3..31), 28)
  expect not is_ray(0, 9, 5, 28)
}
