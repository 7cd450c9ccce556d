// Finds angles that solve a crate: by sampling when it's dealt, and by trying every choice when a
// jam rules out the sampled one. None of this knows which item is the answer, so whether it
// succeeds can't hint at that.
import random { Rng }
import ./beam { Direction }
import ./fairness
import ./grid { Contents }
import ./items { Item }
import ./levels { Allowance }

pub spec fn has_no_repeats(angles: [Direction]) -> Bool {
  every i in 0..angles.size {
    every j in 0..i { angles[i] != angles[j] }
  }
}

// After this many choices of angles, it's quicker to start again with another lineup and packing.
const samples_to_try = 24

// Tries a few choices of angles at random, and returns one that solves the crate whichever item is
// the answer. It may return none although there is such a choice.
pub fn sample_for_lineup(
  lineup: [Item],
  packing: Contents,
  allowance: Allowance,
  edit rng: Rng,
) -> List<Direction>? {
  claim if result is some(angles) {
    angles.size <= allowance
      and has_no_repeats(angles)
      and fairness.separates_every_item(lineup, packing, angles)
  }

  for _ in 0..samples_to_try {
    angles = random_angles(allowance, edit rng)
    if fairness.separates_every_item(lineup, packing, angles) { return angles }
  }

  none
}

// Picks a direction from each of `count` sectors, since angles that are spread out show the most.
fn random_angles(count: Allowance, edit rng: Rng) -> List<Direction> {
  claim result.size == count and has_no_repeats(result)

  start = rng.below(beam.direction_count)
  var angles = List<Direction>()
  for sector in 0..count {
    first = sector * beam.direction_count / count
    end = (sector + 1) * beam.direction_count / count
    angles.push((start + rng.between(first, end - 1)) % beam.direction_count)
  }

  angles.sorted()
}

// Every set of directions, with a bit for each. The larger ones come first, and then the more
// evenly spread, since those show the most.
const search_order: List<Int> = List
  .filled_by(1 << beam.direction_count, bits => bits)
  .sorted_by(bits => (-angles_of(bits).size, unevenness(angles_of(bits))))

fn angles_of(bits: Int) -> List<Direction> {
  claim has_no_repeats(result)

  var angles = List<Direction>()
  for direction in 0..beam.direction_count {
    if (bits >> direction) & 1 == 1 { angles.push(direction) }
  }

  angles
}

// Adds up the squares of the gaps between neighboring directions, going round.
fn unevenness(angles: [Direction]) -> Int {
  var total = 0
  for at, direction in angles {
    total += (angles[(at + 1) % angles.size] - direction).floor_mod(beam.direction_count).pow(2)
  }

  total
}

// Tries every choice of angles that avoids the jam. Returns one for each item of the lineup, which
// solves the crate if that item is the answer. Returns none if some item has none.
pub fn try_all_for_each_item(
  lineup: [Item],
  packing: Contents,
  allowance: Allowance,
  jam: Direction,
) -> List<List<Direction>>? {
  claim if result is some(angles_by_item) {
    angles_by_item.size == lineup.size and every at, angles in angles_by_item {
      angles.size <= allowance
        and has_no_repeats(angles)
        and not angles.has(jam)
        and fairness.separates_one_item(lineup, packing, angles, at)
    }
  }

  var angles_by_item = List<List<Direction>>()
  for at in 0..lineup.size {
    bits = try search_order.first_where(bits => {
      angles = angles_of(bits)
      angles.size <= allowance
        and not angles.has(jam)
        and fairness.check_separates_one_item(lineup, packing, angles, at)
    })

    angles_by_item.push(angles_of(bits))
  }

  angles_by_item
}
