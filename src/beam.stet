// Where the beam is, and how it lies across the crate.
import ./grid

const degrees_per_step = 15
pub const direction_count = 12
const position_count = 2 * direction_count

// The lamp's place on its circle, in steps clockwise from the top.
pub type Position = Int where 0 <= it < position_count

// The way that the rays run. Opposite positions send the same rays, so they share a direction.
pub type Direction = Int where 0 <= it < direction_count

pub fn swing(from: Position, steps: i8) -> Position { (from + steps).floor_mod(position_count) }

pub fn direction(position: Position) -> Direction {
  claim degrees(result) == degrees(position) % 180

  position % direction_count
}

pub fn degrees(position: Position) -> Int { position * degrees_per_step }

// Returns none unless this is a multiple of 15 from 0 to 165.
pub fn direction_at(angle: Int) -> Direction? {
  claim (result is not none) == (0 <= angle <= 165 and angle % 15 == 0)
  claim if result is some(found) { degrees(found) == angle }

  if angle % degrees_per_step != 0 { return none }
  Direction.of(angle / degrees_per_step)
}

// A square of a grid as the beam sees it, measured in squares from the grid's center.
pub data Offset {
  across: F64,
  toward_lamp: F64,
  // How far apart the square and its neighbor are, across the beam. With shadows this wide, a row
  // or a column of squares covers the rays without gaps or overlaps.
  shadow_width: F64,
}

// The grid has `side` squares each way, and the column and row may be outside it.
pub fn offset(position: Position, x: Int, y: Int, side: Int = grid.side) -> Offset {
  angle = F64(degrees(position)).to_radians()
  (sin, cos) = (angle.sin(), angle.cos())
  center = F64(side - 1) / 2.0
  (right, down) = (F64(x) - center, F64(y) - center)
  Offset {
    across: right * cos + down * sin,
    toward_lamp: right * sin - down * cos,
    shadow_width: max(sin.abs(), cos.abs()),
  }
}

test swing {
  0, 1  => 1
  0, -1 => 23
  21, 6 => 3
}

test "opposite positions share a direction" (position: Position) {
  expect direction(swing(position, 12)) == direction(position)
  expect direction(swing(position, 1)) != direction(position)
}

test "the lamp starts above the crate, and moves clockwise" {
  expect offset(0, 14, 0).toward_lamp > 13.0 and offset(0, 14, 27).toward_lamp < -13.0
  expect offset(6, 27, 14).toward_lamp > 13.0 and offset(6, 0, 14).toward_lamp < -13.0
}
