import random

const empty: Contents = List.filled(784, 0)

// These two differ only in how high the hammer's grip is.
const grips = [Item { kind: :hammer, model: :one }, Item { kind: :hammer, model: :three }]

// Lists every choice of up to this many directions, another way.
fn choices(most: Int, jam: Direction) -> List<List<Direction>> {
  var found: List<List<Direction>> = [[]]
  for direction in 0..12 {
    if direction == jam { continue }
    found += found.filter(plan => plan.size < most).map(plan => plan + [Direction(direction)])
  }

  found
}

fn solves(lineup: [Item], plan: [Direction], at: Size) -> Bool {
  [one, other] = lineup.map(item => fairness.sighting(item, empty, plan)) else panic("it's a pair")
  if at == 0 {
    fairness.visibly_separates(one, other)
  } else {
    fairness.visibly_separates(other, one)
  }
}

test "the search leaves out no set of directions, and starts each size with an even spread" {
  plans = search_order.map(bits => plan_of(bits))
  expect Set.of(plans).size == 4096 and plans.all(plan => plan.is_sorted())
  expect plans.first_where(plan => plan.size == 3) == [0, 4, 8]
}

test "the angles that are found avoid the jam, and solve the crate" {
  jam = each(0..12)
  plans = try_all_for_each_item(grips, empty, 5, jam) else panic("five scans are enough")
  expect plans.size == 2
  for at, plan in plans {
    expect plan.size <= 5 and not plan.has(jam) and solves(grips, plan, at)
  }
}

test "the search gives up just when some item can't be found by any choice of angles" {
  set_time_limit(120s)
  var outcomes = Set<Bool>()
  for kettle in items.Model.all {
    for anchor in items.Model.all {
      lineup = [Item { kind: :kettle, model: kettle }, Item { kind: :anchor, model: anchor }]
      is_solvable = [0, 1].all(at => choices(3, 6).any(plan => solves(lineup, plan, at)))
      expect (try_all_for_each_item(lineup, empty, 3, 6) is not none) == is_solvable
      outcomes.add(is_solvable)
    }
  }

  expect outcomes.size == 2
}

test "no plan is found for a crate that can't be solved" {
  var rng = random.new(1)
  lineup = levels.Level.first_day.draw_lineup(edit rng)
  expect sample_for_lineup(lineup, List.filled(784, 8), 2, edit rng) is none
}
