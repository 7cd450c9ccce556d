// Finds angles that solve a crate: by sampling when it's dealt, and by trying every choice when a
// jam rules out the sampled one. None of this knows which item is the answer, so whether it
// succeeds can't hint at that.
import random
import ./beam { Direction }
import ./fairness
import ./grid { Contents }
import ./items { Item }
import ./levels { Allowance }
import ./sealed

pub spec fn has_no_repeats(plan: [Direction]) -> Bool {
  every i in 0..plan.size {
    every j in 0..i { plan[i] != plan[j] }
  }
}

// After this many choices of angles, it's quicker to start again with another lineup and packing.
const plans_to_try = 24

// Tries a few choices of angles at random, and returns one that solves the crate whichever item is
// the answer. It may return none although there is such a choice.
pub fn sample_for_lineup(
  lineup: [Item],
  packing: Contents,
  allowance: Allowance,
  edit rng: random.Rng,
) -> List<Direction>? {
  claim if result is some(plan) {
    plan.size <= allowance
      and has_no_repeats(plan)
      and fairness.separates_every_item(lineup, packing, plan)
  }

  for _ in 0..plans_to_try {
    plan = draw_plan(allowance, edit rng)
    if fairness.separates_every_item(lineup, packing, plan) { return plan }
  }

  none
}

// Picks a direction from each of `count` sectors, since angles that are spread out show the most.
fn draw_plan(count: Allowance, edit rng: random.Rng) -> List<Direction> {
  claim result.size == count and has_no_repeats(result)

  start = rng.below(beam.direction_count)
  var plan = List<Direction>()
  for sector in 0..count {
    first = sector * beam.direction_count / count
    end = (sector + 1) * beam.direction_count / count
    plan.push((start + rng.between(first, end - 1)) % beam.direction_count)
  }

  plan.sorted()
}

// Every set of directions, with a bit for each. The larger ones come first, and then the more
// evenly spread, since those show the most.
const search_order: List<Int> = List
  .filled_by(1 << beam.direction_count, bits => bits)
  .sorted_by(bits => (-plan_of(bits).size, unevenness(plan_of(bits))))

fn plan_of(bits: Int) -> List<Direction> {
  claim has_no_repeats(result)

  var plan = List<Direction>()
  for direction in 0..beam.direction_count {
    if (bits >> direction) & 1 == 1 { plan.push(direction) }
  }

  plan
}

// Adds up the squares of the gaps between neighboring directions, going round.
fn unevenness(plan: [Direction]) -> Int {
  var total = 0
  for at, direction in plan {
    total += (plan[(at + 1) % plan.size] - direction).floor_mod(beam.direction_count).pow(2)
  }

  total
}

// Tries every choice of angles that avoids the jam. Returns one for each item of the lineup, which
// solves the crate if that item is the answer. Returns none if some item has none.
pub fn try_all_for_each_item(
  lineup: [Item],
  packing: Contents,
  allowance: Allowance,
  jam: Direction,
) -> List<List<Direction>>? {
  claim if result is some(plans) {
    plans.size == lineup.size and every at, plan in plans {
      plan.size <= allowance
        and has_no_repeats(plan)
        and not plan.has(jam)
        and fairness.separates_one_item(lineup, packing, plan, at)
    }
  }

  var plans = List<List<Direction>>()
  for at in 0..lineup.size {
    bits = try search_order.first_where(bits => {
      plan = plan_of(bits)
      plan.size <= allowance
        and not plan.has(jam)
        and fairness.check_separates_one_item(lineup, packing, plan, at)
    })

    plans.push(plan_of(bits))
  }

  plans
}
