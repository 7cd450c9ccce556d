// A crate is a square grid of cells, numbered row by row from the top left.

pub const side = 28
pub const cell_count = side * side

pub type Cell = Int where 0 <= it < cell_count

// How much material a cell holds, where 0 is air.
pub type Density = Int where 0 <= it <= solid

// The density of everything in a lineup.
pub const solid = 8

pub type Contents = List<Density> where it.size == cell_count

// Returns the cell in this column and row, or none if that's outside the crate.
pub fn cell_at(x: Int, y: Int) -> Cell? {
  if 0 <= x < side and 0 <= y < side { y * side + x } else { none }
}

test cell_at {
  0, 0   => 0
  2, 1   => 30
  27, 27 => 783
  28, 0  => none
  0, -1  => none
}
