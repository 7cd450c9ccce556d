import random

const empty: Contents = List.filled(784, 0)

// These two differ only in how high the hammer's grip is.
const grips = [Item { kind: :hammer, model: :one }, Item { kind: :hammer, model: :three }]

// Lists every choice of up to this many directions, another way.
fn choices(most: Int, jam: Direction) -> List<List<Direction>> {
  var found: List<List<Direction>> = [[]]
  for direction in 0..12 {
    if direction == jam { continue }
    found += found
      .filter(angles => angles.size < most)
      .map(angles => angles + [Direction(direction)])
  }

  found
}

fn solves(lineup: [Item], angles: [Direction], at: Size) -> Bool {
  [one, other] =
    lineup.map(item => fairness.sighting(item, empty, angles)) else panic("it's a pair")
  if at == 0 {
    fairness.visibly_separates(one, other)
  } else {
    fairness.visibly_separates(other, one)
  }
}

test "the search leaves out no set of directions, and starts each size with an even spread" {
  sets = search_order.map(bits => angles_of(bits))
  expect Set.of(sets).size == 4096 and sets.all(angles => angles.is_sorted())
  expect sets.first_where(angles => angles.size == 3) == [0, 4, 8]
}

test "the angles that are found avoid the jam, and solve the crate" {
  jam = each(0..12)
  angles_by_item = try_all_for_each_item(grips, empty, 5, jam) else panic("five scans are enough")
  expect angles_by_item.size == 2
  for at, angles in angles_by_item {
    expect angles.size <= 5 and not angles.has(jam) and solves(grips, angles, at)
  }
}

test "the search gives up just when some item can't be found by any choice of angles" {
  set_time_limit(120s)
  var outcomes = Set<Bool>()
  for kettle in items.Model.all {
    for anchor in items.Model.all {
      lineup = [Item { kind: :kettle, model: kettle }, Item { kind: :anchor, model: anchor }]
      is_solvable = [0, 1].all(at => choices(3, 6).any(angles => solves(lineup, angles, at)))
      expect (try_all_for_each_item(lineup, empty, 3, 6) is not none) == is_solvable
      outcomes.add(is_solvable)
    }
  }

  expect outcomes.size == 2
}

test "sampling finds no angles for a crate that can't be solved" {
  var rng = random.new(1)
  lineup = levels.Level.first_day.random_lineup(edit rng)
  expect sample_for_lineup(lineup, List.filled(784, 8), 2, edit rng) is none
}
