import math { pi }
import random

fn random_contents(seed: u8) -> Contents {
  var rng = random.new(seed)
  List.filled_by(grid.cell_count, _ => rng.between(0, 8))
}

test "a scan from above adds up the columns, and one from the side adds up the rows" (seed: u8) {
  contents = random_contents(seed)
  var columns = List.filled(40, 0), rows = List.filled(40, 0)
  for cell, density in contents {
    columns[6 + cell % 28] += 64 * density
    rows[6 + cell / 28] += 64 * density
  }

  expect measure(contents, 0).profile == columns
  expect measure(contents, 6).profile == rows
}

test "a speck's shadow is centered where a straight line through it would land" {
  direction = each(0..12)
  angle = F64(direction) * pi / 12.0
  for (x, y) in [(0, 0), (27, 0), (0, 27), (27, 27), (13, 14), (20, 3)] {
    speck: Contents = List.filled_by(784, cell => if cell == y * 28 + x { 1 } else { 0 })
    var center = 0.0
    for ray, amount in measure(speck, direction).profile {
      center += (F64(ray) - 19.5) * F64(amount) / 64.0
    }

    expected = (F64(x) - 13.5) * angle.cos() + (F64(y) - 13.5) * angle.sin()
    expect (center - expected).abs() < 0.2
  }
}

test "a full crate's diagonal profile is a smooth triangle" {
  profile = measure(List.filled(784, 1), 3).profile
  for ray, amount in profile {
    length = 28.0 * 2.0.sqrt() - 2.0 * (F64(ray) - 19.5).abs()
    expect (F64(amount) / 64.0 - length).abs() < 1.0
  }
}

// Returns how much of a cell's area each ray covers, by trying 16 by 16 points in it.
fn areas_covered(direction: Direction, cell: Cell) -> List<F64> {
  angle = F64(direction) * pi / 12.0
  (sin, cos) = (angle.sin(), angle.cos())
  var areas = List.filled(40, 0.0)
  for point in 0..256 {
    x = F64(cell % 28 - 14) + (F64(point % 16) + 0.5) / 16.0
    y = F64(cell / 28 - 14) + (F64(point / 16) + 0.5) / 16.0
    ray = (20.0 + x * cos + y * sin).floor().to_int() else panic("it's finite")
    areas[ray] += 1.0 / 256.0
  }

  areas
}

// The claims take the table of shadows as given, so this tries all of it. A shadow is drawn even,
// where a square's tapers, which moves up to 1/8 of it. Rounding adds 1/128, and the points 1/32.
test "every cell's shadow falls on the rays that cover it" {
  direction = each(0..12)
  for cell in 0..784 {
    Shadow { first_ray, first_parts } = shadow(direction, cell)
    var shares = List.filled(40, 0.0)
    shares[first_ray] = F64(first_parts) / 64.0
    shares[first_ray + 1] = 1.0 - shares[first_ray]
    for ray, area in areas_covered(direction, cell) {
      expect (shares[ray] - area).abs() <= 1.0 / 8.0 + 1.0 / 128.0 + 1.0 / 32.0
    }
  }
}
