// Finds angles that solve a crate without the jammed direction. None of this knows which item is
// the answer, so whether it succeeds can't hint at that.
import ./beam { Direction }
import ./fairness
import ./grid { Contents }
import ./items { Item }
import ./levels { Allowance }
import ./sealed { has_no_repeats }

// Every set of directions, with a bit for each. The larger ones come first, and then the more
// evenly spread, since those show the most.
const search_order: List<Int> = List
  .filled_by(1 << beam.direction_count, bits => bits)
  .sorted_by(bits => (-plan_of(bits).size, unevenness(plan_of(bits))))

fn plan_of(bits: Int) -> List<Direction> {
  claim has_no_repeats(result)

  var plan = List<Direction>()
  for direction in 0..beam.direction_count {
    if (bits >> direction) & 1 == 1 { plan.push(direction) }
  }

  plan
}

// Adds up the squares of the gaps between neighboring directions, going round.
fn unevenness(plan: [Direction]) -> Int {
  var total = 0
  for at, direction in plan {
    total += (plan[(at + 1) % plan.size] - direction).floor_mod(beam.direction_count).pow(2)
  }

  total
}

// Returns angles for each item of the lineup, which solve the crate if that item is the answer.
// Returns none if some item has none.
pub fn find_plans(
  lineup: [Item],
  packing: Contents,
  allowance: Allowance,
  jam: Direction,
) -> List<List<Direction>>? {
  claim if result is some(plans) {
    plans.size == lineup.size and every at, plan in plans {
      plan.size <= allowance
        and has_no_repeats(plan)
        and not plan.has(jam)
        and fairness.shows_up(lineup, packing, plan, at)
    }
  }

  var plans = List<List<Direction>>()
  for at in 0..lineup.size {
    bits = try search_order.first_where(bits => {
      plan = plan_of(bits)
      plan.size <= allowance
        and not plan.has(jam)
        and fairness.singles_out(lineup, packing, plan, at)
    })

    plans.push(plan_of(bits))
  }

  plans
}
