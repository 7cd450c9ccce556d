// The things that a crate might hold.
import ./drawings
import ./grid { Cell, Contents }

// An item is drawn in a square of this many cells, and sits upright in the middle of its crate.
pub const side = 18
const margin = (grid.side - side) / 2

pub table Kind | drawing: Str {
  kettle       | drawings.kettle
  anchor       | drawings.anchor
  key          | drawings.key
  padlock      | drawings.padlock
  bell         | drawings.bell
  trophy       | drawings.trophy
  hammer       | drawings.hammer
  fish         | drawings.fish
}

// Which of a drawing's optional parts an item has.
pub table Model | marks: Str {
  one           | "#ab"
  two           | "#Ab"
  three         | "#aB"
  four          | "#AB"
}

// Two models of one kind are near twins.
pub data Item { kind: Kind, model: Model }

pub fn Item.name(self) -> Text { "{@kind.name} Mk {Int(@model) + 1}" }

// Returns whether the silhouette covers this column and row of its square.
pub fn Item.covers(self, x: Int, y: Int) -> Bool {
  line_size = side + 1
  0 <= x < side and 0 <= y < side and @model.marks.bytes.has(@kind.drawing[y * line_size + x])
}

// Returns whether the item takes up this cell of a crate.
pub fn Item.fills(self, cell: Cell) -> Bool {
  @covers(cell % grid.side - margin, cell / grid.side - margin)
}

// Returns the crate's cell that's at this column and row of an item's square.
pub fn cell_in_crate(x: Int, y: Int) -> Cell {
  require 0 <= x < side and 0 <= y < side

  (y + margin) * grid.side + x + margin
}

// Returns what a crate holds once the item is put in it, among this packing.
pub fn Item.packed_in(self, packing: Contents) -> Contents {
  claim every cell in 0..grid.cell_count {
    result[cell] == if @fills(cell) { grid.solid } else { packing[cell] }
  }

  List.filled_by(grid.cell_count, cell => if @fills(cell) { grid.solid } else { packing[cell] })
}
