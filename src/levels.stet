// What each crate of a shift is like, and how its lineup and packing are chosen. None of this knows
// which item is the answer, so none of it can hint at that.
import random { Rng }
import ./grid { Contents, Density }
import ./items { Item, Kind, Model }

pub type Allowance = Int where 1 <= it <= 6

// A lineup has `models` near twins of each of its `kinds`. The packing is straw of about that
// density, with lumps of scrap in it.
pub table Level | title: Str | kinds: Size | models: Size | straw: Density | lumps: Size
    | allowance: Allowance {
  first_day     | "First day"       | 2 | 1 | 0 | 0  | 3
  odds_and_ends | "Odds and ends"   | 4 | 1 | 0 | 2  | 4
  padded        | "Packed in straw" | 4 | 1 | 1 | 5  | 5
  twins         | "Twins"           | 2 | 2 | 0 | 3  | 5
  loose_bolts   | "Loose bolts"     | 2 | 2 | 1 | 9  | 5
  family        | "Family likeness" | 1 | 4 | 1 | 8  | 5
  scrap         | "Scrap metal"     | 1 | 4 | 2 | 14 | 6
  last_call     | "Last call"       | 1 | 4 | 2 | 30 | 6
}

pub fn Level.next(self) -> Level? { Level.all.get(Int(self) + 1) }

pub fn Level.random_lineup(self, edit rng: Rng) -> List<Item> {
  // There's always a decoy, and there's a number key for each item.
  claim result.size == @kinds * @models and 2 <= result.size <= 4

  kinds: List<Kind> = if self is :first_day {
    [:kettle, :anchor]
  } else {
    rng.sample(Kind.all, @kinds)
  }

  var lineup = List<Item>()
  for kind in kinds {
    for model in rng.sample(Model.all, @models).sorted_by(model => Int(model)) {
      lineup.push(Item { kind, model })
    }
  }

  lineup
}

// Straw fills the whole crate, and the answer later displaces some of it. Lumps keep clear of every
// item in the lineup, so that a lump can't pass for a decoy's spout or handle.
pub fn Level.random_packing(self, lineup: [Item], edit rng: Rng) -> Contents {
  var packing: Contents = List.filled(grid.cell_count, 0)
  if @straw > 0 {
    for edit density in packing { density = @straw - rng.below(2) }
  }

  var placed = 0
  while placed < @lumps {
    lump = random_lump(edit rng)
    if lineup.any(item => lump.touches(item)) { continue }

    density = rng.between(lightest_lump, grid.solid)
    for cell in lump.cells() { packing[cell] = density }
    placed += 1
  }

  packing
}

const lightest_lump = 4

data Lump { left: Int, top: Int, width: Int, height: Int }

fn random_lump(edit rng: Rng) -> Lump {
  (width, height) = (rng.between(2, 4), rng.between(2, 4))
  Lump {
    left: rng.between(0, grid.side - width),
    top: rng.between(0, grid.side - height),
    width,
    height,
  }
}

// Returns the lump's cells, with a border of this many more around them.
fn Lump.cells(self, border: Int = 0) -> List<grid.Cell> {
  var cells = List<grid.Cell>()
  for y in @top - border..@top + @height + border {
    for x in @left - border..@left + @width + border {
      if grid.cell_at(x, y) is some(cell) { cells.push(cell) }
    }
  }

  cells
}

fn Lump.touches(self, item: Item) -> Bool { @cells(border: 1).any(cell => item.fills(cell)) }
