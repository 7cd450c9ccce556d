// Rates how well a direction parts two items. It takes no crate, so it knows nothing of the answer
// or the packing.
import ./beam { Direction }
import ./grid
import ./items { Item }
import ./scan { Profile }

// Returns the share of the two items' differences that a scan would show, in whole percent. The
// rest cancels out along the rays. Items with one silhouette have no rating, and never share a
// lineup.
pub fn rate(a: Item, b: Item, direction: Direction) -> Int {
  // A direction is rated 0 exactly when it's blind to the pair.
  spec empty = List.filled(784, grid.Density(0))
  claim (result == 0)
    == (scan.measure(a.packed_in(empty), direction) == scan.measure(b.packed_in(empty), direction))

  shown = difference(profile_alone(a, direction), profile_alone(b, direction))
  (100 * shown).ceil_div(unshared_cells(a, b) * grid.solid * scan.shadow_parts)
}

// Returns what a scan would measure if the item had the crate to itself.
fn profile_alone(item: Item, direction: Direction) -> Profile {
  scan.measure(item.packed_in(List.filled(grid.cell_count, 0)), direction).profile
}

fn difference(first: Profile, second: Profile) -> Size {
  claim (result == 0) == (first == second)

  var total = 0
  for ray in 0..scan.ray_count { total += (first[ray] - second[ray]).abs() }

  total
}

fn unshared_cells(a: Item, b: Item) -> Size {
  List.filled_by(grid.cell_count, cell => a.fills(cell) != b.fills(cell)).count(differs => differs)
}
