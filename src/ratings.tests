import ./items { Kind, Model }

fn at_0_and_90(a: Item, b: Item) -> (Int, Int) { (rate(a, b, 0), rate(a, b, 6)) }

fn twins(kind: Kind, a: Model, b: Model) -> (Int, Int) {
  at_0_and_90(Item { kind, model: a }, Item { kind, model: b })
}

test twins {
  :key, :three, :four    => (100, 0)
  :trophy, :two, :three  => (16, 0)
  :padlock, :one, :two   => (100, 0)
  :padlock, :one, :three => (0, 100)
  :padlock, :one, :four  => (43, 58)
}

test "a kettle and an anchor are parted fairly well from above and from the side" {
  (kettle, anchor) = (Item { kind: :kettle, model: :four }, Item { kind: :anchor, model: :three })
  expect at_0_and_90(kettle, anchor) == (64, 76)
}

// Works a rating out another way: each unshared cell adds its shadow for one item, and takes it
// away for the other. Returns what's left on the rays, and what was cast.
fn shadows_left(a: Item, b: Item, direction: Direction) -> (Int, Int) {
  var rays = List.filled(40, 0), cast = 0
  for cell in 0..784 {
    if a.fills(cell) == b.fills(cell) { continue }

    (shadow, sign) = (scan.shadow(direction, cell), if a.fills(cell) { 1 } else { -1 })
    rays[shadow.first_ray] += sign * shadow.first_parts
    rays[shadow.first_ray + 1] += sign * (64 - shadow.first_parts)
    cast += 64
  }

  (rays.sum(amount => amount.abs()), cast)
}

test "every pair is rated by the shadows that don't cancel, rounded up, and never over 100" {
  set_time_limit(120s)
  a = Item { kind: each(Kind.all), model: each(Model.all) }
  for b in Kind.all.flat_map(kind => Model.all.map(model => Item { kind, model })) {
    if a == b { continue }

    for direction in 0..12 {
      (rating, (left, cast)) = (rate(a, b, direction), shadows_left(a, b, direction))
      expect (rating - 1) * cast < 100 * left <= rating * cast
      expect rating <= 100
    }
  }
}
