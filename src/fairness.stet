// Decides whether a choice of angles lets a player tell the items of a lineup apart. It judges the
// same sharpened pictures that the screen would show.
import ./beam { Direction }
import ./grid { Cell, Contents }
import ./items { Item }
import ./picture { Picture }
import ./scan

// Shades that are this far apart, out of twelve, are easy to tell apart.
const visible_gap = 4

// A cell looks solid from one of these shades up, and empty from the other down. In between, it
// could be either.
const solid_shade = 7
const empty_shade = 4

// What the player would see if this item were in the crate.
pub data Sighting { item: Item, picture: Picture }

pub fn sighting(item: Item, packing: Contents, angles: [Direction]) -> Sighting {
  contents = item.packed_in(packing)
  scans = angles.map(direction => scan.measure(contents, direction))
  Sighting { item, picture: picture.sharpened(scans) }
}

// A clue is a cell that only one of the two items fills, and that's plainly brighter in its
// picture.
fn is_clue(answer: Sighting, decoy: Sighting, cell: Cell) -> Bool {
  gap = answer.picture[cell] - decoy.picture[cell]
  match (answer.item.fills(cell), decoy.item.fills(cell)) {
    (true, false) => gap >= visible_gap
    (false, true) => -gap >= visible_gap
    else => false
  }
}

// A lone cell could be a streak, so the pictures have to differ by a patch of two by two clues.
fn has_patch_of_clues(answer: Sighting, decoy: Sighting) -> Bool {
  claim result == differ_by_a_patch(answer, decoy)

  for y in 0..grid.side - 1 {
    for x in 0..grid.side - 1 {
      corner = y * grid.side + x
      if is_clue(answer, decoy, corner)
          and is_clue(answer, decoy, corner + 1)
          and is_clue(answer, decoy, corner + grid.side)
          and is_clue(answer, decoy, corner + grid.side + 1) {
        return true
      }
    }
  }

  false
}

// The player never sees the decoy's picture. So where the silhouettes disagree, the answer's own
// picture has to side with the answer in at least three cells out of four.
fn points_to_answer(answer: Sighting, decoy: Item) -> Bool {
  claim result == mostly_looks_right(answer, decoy)

  var disputed = 0, won = 0
  for cell in 0..grid.cell_count {
    spec so_far = disputed_before(cell, answer.item, decoy)

    invariant disputed == so_far.size and won == so_far.count(at => looks_right(answer, at))

    is_solid = answer.item.fills(cell)
    if is_solid != decoy.fills(cell) {
      disputed += 1
      shade = answer.picture[cell]
      sides_with_answer = if is_solid { shade >= solid_shade } else { shade <= empty_shade }
      if sides_with_answer { won += 1 }
    }
  }

  4 * won >= 3 * disputed
}

// These spec functions are NOTES.md's rule, for the claims. They have their own copy of each
// figure, so that a slip in the code above can't change both.
spec fn plainly_differ(a: Sighting, b: Sighting, cell: Cell) -> Bool {
  (a.item.fills(cell) and not b.item.fills(cell) and a.picture[cell] >= b.picture[cell] + 4)
    or (b.item.fills(cell) and not a.item.fills(cell) and b.picture[cell] >= a.picture[cell] + 4)
}

spec fn differ_by_a_patch(a: Sighting, b: Sighting) -> Bool {
  any y in 0..27 {
    any x in 0..27 {
      plainly_differ(a, b, 28 * y + x)
        and plainly_differ(a, b, 28 * y + x + 1)
        and plainly_differ(a, b, 28 * (y + 1) + x)
        and plainly_differ(a, b, 28 * (y + 1) + x + 1)
    }
  }
}

spec fn looks_right(seen: Sighting, cell: Cell) -> Bool {
  if seen.item.fills(cell) { seen.picture[cell] >= 7 } else { seen.picture[cell] <= 4 }
}

spec fn disputed_before(end: Int, a: Item, b: Item) -> [Int] {
  range_list(0, end).filter(cell => a.fills(cell) != b.fills(cell))
}

spec fn mostly_looks_right(answer: Sighting, decoy: Item) -> Bool {
  disputed = disputed_before(784, answer.item, decoy)
  4 * disputed.count(cell => looks_right(answer, cell)) >= 3 * disputed.size
}

pub fn visibly_separates(answer: Sighting, decoy: Sighting) -> Bool {
  claim result == (differ_by_a_patch(answer, decoy) and mostly_looks_right(answer, decoy.item))

  points_to_answer(answer, decoy.item) and has_patch_of_clues(answer, decoy)
}

// Returns whether these angles visibly separate the answer from every decoy, whichever item of the
// lineup the answer is.
pub fn separates_every_item(lineup: [Item], packing: Contents, angles: [Direction]) -> Bool {
  claim result == every a in 0..lineup.size {
    every d in 0..lineup.size {
      a == d
        or visibly_separates(
          sighting(lineup[a], packing, angles),
          sighting(lineup[d], packing, angles),
        )
    }
  }

  sightings = lineup.map(item => sighting(item, packing, angles))
  for a, answer in sightings {
    for d, decoy in sightings {
      if a != d and not visibly_separates(answer, decoy) { return false }
    }
  }

  true
}

// Whether these angles visibly separate the item at this position from all the others. They needn't
// separate those from each other.
pub spec fn separates_one_item(
  lineup: [Item],
  packing: Contents,
  angles: [Direction],
  at: Size,
) -> Bool {
  at < lineup.size and every d in 0..lineup.size {
    at == d
      or visibly_separates(
        sighting(lineup[at], packing, angles),
        sighting(lineup[d], packing, angles),
      )
  }
}

// Works out `separates_one_item`, which only claims can call, from as few pictures as it can.
pub fn check_separates_one_item(
  lineup: [Item],
  packing: Contents,
  angles: [Direction],
  at: Size,
) -> Bool {
  require at < lineup.size

  claim if result { separates_one_item(lineup, packing, angles, at) }

  // Angles are only turned down for a decoy that they don't visibly separate from the answer.
  spec seen = sighting(lineup[at], packing, angles)
  claim if not result {
    any d in 0..lineup.size {
      at != d
        and (not mostly_looks_right(seen, lineup[d])
          or not visibly_separates(seen, sighting(lineup[d], packing, angles)))
    }
  }

  answer = sighting(lineup[at], packing, angles)
  for d, decoy in lineup {
    if at == d { continue }

    // Most angles fail the first test, which saves working out the decoy's picture.
    if not points_to_answer(answer, decoy) { return false }
    if not visibly_separates(answer, sighting(decoy, packing, angles)) { return false }
  }

  true
}
