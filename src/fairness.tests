const empty: Contents = List.filled(784, 0)
const kettle = Item { kind: :kettle, model: :one }
const anchor = Item { kind: :anchor, model: :one }

// These two differ only in how high the hammer's grip is.
const low_grip = Item { kind: :hammer, model: :one }
const high_grip = Item { kind: :hammer, model: :three }

// Returns a sighting that has one shade for the item, and one for everything else.
fn drawn(item: Item, inside: picture.Shade, outside: picture.Shade) -> Sighting {
  Sighting {
    item,
    picture: List.filled_by(784, cell => if item.fills(cell) { inside } else { outside }),
  }
}

test "a few angles separate a kettle from an anchor, and none don't" {
  expect separates_every_item([kettle, anchor], empty, [0, 3, 6, 9])
  expect not separates_every_item([kettle, anchor], empty, [])
}

test "an angle that looks along the difference doesn't separate twins" {
  expect not separates_every_item([low_grip, high_grip], empty, [0])
  expect separates_every_item([low_grip, high_grip], empty, [0, 3, 6, 9])
}

test "one decoy that can't be told apart spoils the lineup" {
  expect not separates_every_item([kettle, anchor, kettle], empty, [0, 2, 4, 6, 8, 10])
}

test "packing that's as dense as the item hides it from every angle" {
  expect not separates_every_item([kettle, anchor], List.filled(784, 8), [
    0, 1, 2, 3, 4, 5, 6, 7, 8, 9, 10, 11,
  ])
}

test "a faint difference isn't enough" {
  expect visibly_separates(drawn(kettle, 7, 3), drawn(anchor, 7, 3))
  expect not visibly_separates(drawn(kettle, 7, 4), drawn(anchor, 7, 4))
}

test "a picture that differs from the decoy's still has to look like the answer" {
  expect not visibly_separates(drawn(kettle, 6, 0), drawn(anchor, 6, 0))
  expect not visibly_separates(drawn(kettle, 11, 5), drawn(anchor, 11, 5))
}

test "scattered clues aren't enough" {
  answer = drawn(kettle, 11, 0)
  var decoy = drawn(anchor, 11, 0)
  for cell in 0..784 by 2 { decoy.picture[cell] = answer.picture[cell] }
  expect not visibly_separates(answer, decoy)
}

// Returns the cells that only one of the two items fills.
fn disputed_cells(a: Item, b: Item) -> List<Cell> {
  List.filled_by(784, cell => Cell(cell)).filter(cell => a.fills(cell) != b.fills(cell))
}

test "exactly three quarters of the disputed cells are enough, and one fewer isn't" {
  disputed = disputed_cells(low_grip, high_grip)
  expect disputed.size == 24

  // A middling shade looks wrong, whether the cell is solid or empty.
  (spoiled, from_the_top) = (each(6, 7), each(true, false))
  var answer = drawn(low_grip, 11, 0)
  for cell in if from_the_top { disputed[..spoiled] } else { disputed[24 - spoiled..] } {
    answer.picture[cell] = 5
  }

  expect visibly_separates(answer, drawn(high_grip, 11, 0)) == (spoiled == 6)
}

// Returns whether the grips are told apart if the pictures differ only in these cells of the low
// one, which are counted from its top left.
fn separated_by(clues: [(Int, Int)]) -> Bool {
  answer = drawn(low_grip, 11, 0)
  var decoy = Sighting { item: high_grip, picture: answer.picture }
  for (x, y) in clues { decoy.picture[(20 + y) * 28 + 11 + x] = 7 }
  visibly_separates(answer, decoy)
}

test "one patch of two by two is enough, but not with a corner missing" {
  var patch: List<(Int, Int)> = [(0, 0), (1, 0), (0, 1), (1, 1)]
  expect separated_by(patch)
  _ = patch.remove(each(0..4))
  expect not separated_by(patch)
}

test "a patch doesn't count where the silhouettes agree" {
  expect not separated_by([(2, 0), (3, 0), (2, 1), (3, 1)])
}

test "an item can be separated from the rest although two others can't be told apart" {
  (lineup, angles) = ([kettle, anchor, kettle], [Direction(0), 2, 4, 6, 8, 10])
  expect [0, 1, 2].map(at => check_separates_one_item(lineup, empty, angles, at))
    == [false, true, false]
}
