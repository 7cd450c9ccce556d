// Builds the shaded picture. It takes nothing but scans, so it can't show what they didn't measure.
import ./beam { Direction }
import ./grid { Cell }
import ./scan { Profile, Scan }

pub const brightest = 11

pub type Shade = Int where 0 <= it <= brightest
pub type Picture = List<Shade> where it.size == grid.cell_count

// Estimates are whole numbers, with this many steps to a unit of density, so that the same scans
// give the same picture on every machine.
const steps_per_density = 256
const solid_estimate = grid.solid * steps_per_density

// Dealing a crate builds dozens of pictures, so more rounds would make it slower.
const sharpening_rounds = 20

// How long each ray's path through the crate is, for each direction.
const path_lengths: List<Profile> = List.filled_by(
  beam.direction_count,
  direction => scan.project(List.filled(grid.cell_count, 1), direction),
)

// Spreads each profile evenly back along its rays, and adds them up. The densest cell gets the
// brightest shade, since a plain smear is too faint to read on a fixed scale.
pub fn smeared(scans: [Scan]) -> Picture {
  blank = List.filled(grid.cell_count, 0)
  var sums = copy blank
  for taken in scans {
    per_ray = unexplained(taken, blank)
    for cell in 0..grid.cell_count { sums[cell] += smear_at(per_ray, taken.direction, cell) }
  }

  peak = sums.max() else panic("a crate has cells")
  sums.map(sum => if peak > 0 { to_shade(sum, peak) } else { 0 })
}

// Smears each profile back, and then keeps smearing back whatever the picture doesn't yet explain.
// All that it assumes is that a cell holds no less than air and no more than a solid. This is known
// as SART, the simultaneous algebraic reconstruction technique.
pub fn sharpened(scans: [Scan]) -> Picture {
  // The order changes the result a little, and a player shouldn't have to guess the right one.
  ordered = scans.sorted_by(taken => taken.direction)
  var estimates = List.filled(grid.cell_count, 0)
  for _ in 0..sharpening_rounds {
    for taken in ordered {
      per_ray = unexplained(taken, estimates)
      for cell in 0..grid.cell_count {
        corrected = estimates[cell] + smear_at(per_ray, taken.direction, cell)
        estimates[cell] = corrected.clamp(0, solid_estimate)
      }
    }
  }

  estimates.map(estimate => to_shade(estimate, solid_estimate))
}

// Returns how much each cell on each ray would have to gain for the estimates to match the scan.
fn unexplained(taken: Scan, estimates: [Int]) -> Profile {
  explained = scan.project(estimates, taken.direction)
  lengths = path_lengths[taken.direction]
  List.filled_by(scan.ray_count, ray => {
    if lengths[ray] == 0 { return 0 }  // This ray misses the crate.
    (taken.profile[ray] * steps_per_density - explained[ray]) / lengths[ray]
  })
}

// Returns a cell's share of the two rays that cross it.
fn smear_at(per_ray: Profile, direction: Direction, cell: Cell) -> Int {
  scan.Shadow { first_ray, first_parts } = scan.shadow(direction, cell)
  second_parts = scan.shadow_parts - first_parts
  (per_ray[first_ray] * first_parts + per_ray[first_ray + 1] * second_parts) / scan.shadow_parts
}

// Rounds an amount from 0 to `full` to the nearest shade.
pub fn to_shade(amount: Int, full: Int) -> Shade { (amount * brightest + full / 2) / full }
