// Measures how much material each of the beam's rays crosses.
import ./beam { Direction }
import ./grid { Cell, Contents }

// The rays are one cell apart, and there are enough to span the crate's diagonal.
pub const ray_count = 40

// A cell's shadow falls on two neighboring rays, and is divided between them in this many parts.
pub const shadow_parts = 64

// `first_parts` of the shadow are on `first_ray`, and the rest are on the next ray.
pub data Shadow { first_ray: FirstRay, first_parts: Parts }

type FirstRay = Int where 0 <= it < ray_count - 1
type Parts = Int where 0 <= it <= shadow_parts

// For each ray, the sum of every cell's amount times the parts of its shadow on that ray.
pub type Profile = List<Int> where it.size == ray_count

// All that the scanner learns from one pass.
pub data Scan { direction: Direction, profile: Profile }

fn work_out_shadow(direction: Direction, cell: Cell) -> Shadow {
  offset = beam.offset(direction, cell % grid.side, cell / grid.side)
  start = offset.across - offset.shadow_width / 2.0 + F64(ray_count / 2)
  share = min((start.floor() + 1.0 - start) / offset.shadow_width, 1.0)
  Shadow {
    first_ray: start.floor().to_int() else panic("a cell's position is finite"),
    first_parts: (share * F64(shadow_parts)).round().to_int() else panic("a share is finite"),
  }
}

const shadows: List<Shadow> = List.filled_by(
  beam.direction_count * grid.cell_count,
  at => work_out_shadow(at / grid.cell_count, at % grid.cell_count),
)

pub fn shadow(direction: Direction, cell: Cell) -> Shadow {
  shadows[direction * grid.cell_count + cell]
}

// How many parts of a cell's shadow are on this ray.
spec fn parts_on(ray: Int, direction: Direction, cell: Cell) -> Int {
  Shadow { first_ray, first_parts } = shadow(direction, cell)
  if ray == first_ray { first_parts } else if ray == first_ray + 1 { 64 - first_parts } else { 0 }
}

// What a ray crosses in the cells before `end`.
spec fn crossed(ray: Int, direction: Direction, amounts: [Int], end: Int) -> Int {
  if not 0 < end <= min(amounts.size, 784) { return 0 }
  crossed(ray, direction, amounts, end - 1) + amounts[end - 1] * parts_on(ray, direction, end - 1)
}

// Adds up an amount for each cell along the rays.
pub fn project(amounts: [Int], direction: Direction) -> Profile {
  require amounts.size == grid.cell_count

  // The rays miss nothing, and count nothing twice.
  claim result.sum() == shadow_parts * amounts.sum()

  // Each ray gets the cells that cast a shadow on it, and no others.
  claim every ray in 0..ray_count { result[ray] == crossed(ray, direction, amounts, 784) }

  var profile = List.filled(ray_count, 0)
  for cell, amount in amounts {
    invariant every ray in 0..ray_count { profile[ray] == crossed(ray, direction, amounts, cell) }

    Shadow { first_ray, first_parts } = shadow(direction, cell)
    on_first = amount * first_parts
    profile[first_ray] += on_first
    profile[first_ray + 1] += amount * shadow_parts - on_first
  }

  profile
}

pub fn measure(contents: Contents, direction: Direction) -> Scan {
  claim result.direction == direction
  claim result.profile.sum() == shadow_parts * contents.sum()
  claim every ray in 0..ray_count {
    result.profile[ray] == crossed(ray, direction, contents.map(density => Int(density)), 784)
  }

  Scan { direction, profile: project(contents.map(density => Int(density)), direction) }
}
