// Where the beam is, and how it lies across the crate.
import ./grid

const degrees_per_step = 15
pub const direction_count = 12
const position_count = 2 * direction_count

// The lamp's place on its circle, in steps clockwise from the top.
pub type Position = Int where 0 <= it < position_count

// The way that the rays run. Opposite positions send the same rays, so they share a direction.
pub type Direction = Int where 0 <= it < direction_count

pub fn swing(from: Position, steps: i8) -> Position { (from + steps).floor_mod(position_count) }

pub fn direction(position: Position) -> Direction { position % direction_count }

pub fn degrees(position: Position) -> Int { position * degrees_per_step }

// A cell as the beam sees it, measured in cells from the crate's center.
pub data Offset {
  across: F64,
  toward_lamp: F64,
  // How far apart the cell and its neighbor are, across the beam. With shadows this wide, a row or
  // a column of cells covers the rays without gaps or overlaps.
  shadow_width: F64,
}

// The column and row may be outside the crate.
pub fn offset(position: Position, x: Int, y: Int) -> Offset {
  angle = F64(degrees(position)).to_radians()
  (sin, cos) = (angle.sin(), angle.cos())
  center = F64(grid.side - 1) / 2.0
  (right, down) = (F64(x) - center, F64(y) - center)
  Offset {
    across: right * cos + down * sin,
    toward_lamp: right * sin - down * cos,
    shadow_width: max(sin.abs(), cos.abs()),
  }
}

test swing {
  0, 1  => 1
  0, -1 => 23
  21, 6 => 3
}

test "opposite positions share a direction" (position: Position) {
  expect direction(swing(position, 12)) == direction(position)
  expect direction(swing(position, 1)) != direction(position)
}

test "the lamp starts above the crate, and moves clockwise" {
  expect offset(0, 14, 0).toward_lamp > 13.0 and offset(0, 14, 27).toward_lamp < -13.0
  expect offset(6, 27, 14).toward_lamp > 13.0 and offset(6, 0, 14).toward_lamp < -13.0
}
