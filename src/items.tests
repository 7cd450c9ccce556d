fn cells_that_differ(a: Item, b: Item) -> Int {
  List.filled_by(784, cell => a.fills(cell) != b.fills(cell)).count(differs => differs)
}

test "every drawing is a square of known marks" {
  lines = each(Kind.all).drawing.lines()
  expect lines.size == 18
  expect lines.all(line => line.size == 18 and line.bytes.all(mark => ".#aAbB".bytes.has(mark)))
}

test "twins differ a little, and other kinds differ a lot" {
  a = Item { kind: each(Kind.all), model: each(Model.all) }
  for kind in Kind.all {
    for model in Model.all {
      b = Item { kind, model }
      if a.kind != b.kind { expect cells_that_differ(a, b) > 60 }
      if a.kind == b.kind and a != b { expect 12 <= cells_that_differ(a, b) <= 60 }
    }
  }
}

test "an item sits in the middle of its crate" {
  anchor = Item { kind: :anchor, model: :one }
  contents = anchor.packed_in(List.filled(784, 1))
  expect contents[5 * 28 + 12] == 8 and contents[22 * 28 + 15] == 8
  expect contents[4 * 28 + 12] == 1 and contents[23 * 28 + 15] == 1
  expect anchor.name() == "anchor Mk 1"
}

test "an item is the right way round, in its silhouette and in the crate" {
  (kettle, key) = (Item { kind: :kettle, model: :one }, Item { kind: :key, model: :four })
  expect kettle.covers(0, 5) and not kettle.covers(17, 5) and not kettle.covers(0, 12)
  expect key.fills(21 * 28 + 8) and not key.fills(21 * 28 + 19) and not key.fills(6 * 28 + 8)
}
