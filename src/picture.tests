import random
import ./grid { Contents }
import ./items { Item, Kind }

const empty: Contents = List.filled(784, 0)

fn scans_of(contents: Contents, directions: [Direction]) -> List<Scan> {
  directions.map(direction => scan.measure(contents, direction))
}

// Returns a crate with a solid block of 4 by 4 cells at each of these top left corners.
fn blocks_at(corners: [(Int, Int)]) -> Contents {
  List.filled_by(784, cell => {
    is_solid = corners.any(((x, y)) => x <= cell % 28 < x + 4 and y <= cell / 28 < y + 4)
    if is_solid { 8 } else { 0 }
  })
}

// Returns by how many shades the picture is off, over all of its cells.
fn error(picture: Picture, contents: Contents) -> Int {
  List.filled_by(784, cell => (picture[cell] - contents[cell] * 11 / 8).abs()).sum()
}

test "the picture is black until there's a scan" {
  expect smeared([]).all(shade => shade == 0) and sharpened([]).all(shade => shade == 0)
}

test "one scan gives nothing but streaks" {
  scans = scans_of(Item { kind: each(Kind.all), model: :one }.packed_in(empty), [0])
  for picture in [smeared(scans), sharpened(scans)] {
    expect picture.any(shade => shade > 0)
    for cell, shade in picture { expect shade == picture[cell % 28] }
  }
}

test "two scans leave ghosts that look just like the real blocks, and a third clears them" {
  contents = blocks_at([(4, 4), (20, 20)])
  (real, ghost) = (5 * 28 + 5, 5 * 28 + 21)
  two = scans_of(contents, [0, 6])
  for picture in [smeared(two), sharpened(two)] { expect picture[ghost] == picture[real] > 0 }

  three = scans_of(contents, [0, 6, 3])
  expect smeared(three)[ghost] < smeared(three)[real]
  expect sharpened(three)[ghost] <= 1 and sharpened(three)[real] >= 10
}

test "the picture sharpens as angles accumulate" {
  contents = Item { kind: each(Kind.all), model: :two }.packed_in(empty)
  stages: List<List<Direction>> = [[0], [0, 6], [0, 3, 6, 9], [0, 1, 3, 4, 6, 7, 9, 10]]
  errors = stages.map(angles => error(sharpened(scans_of(contents, angles)), contents))
  for at in 1..errors.size { expect errors[at] < errors[at - 1] }
  expect errors[3] < errors[0] / 4
}

test "the order of the scans doesn't matter" {
  contents = Item { kind: :kettle, model: :one }.packed_in(empty)
  (one_way, another) = (scans_of(contents, [1, 5, 8]), scans_of(contents, [8, 1, 5]))
  expect sharpened(one_way) == sharpened(another) and smeared(one_way) == smeared(another)
}

// The check judges one order of its angles, and a player may take them in another.
test "any angles give the same picture in any order" (item: Item, seed: u8) {
  var rng = random.new(seed)
  angles: List<Direction> = rng.sample(List.filled_by(12, at => Direction(at)), rng.between(2, 6))
  contents = item.packed_in(List.filled_by(784, _ => rng.between(0, 2)))
  (shuffled, sorted) = (scans_of(contents, angles), scans_of(contents, angles.sorted()))
  expect sharpened(shuffled) == sharpened(sorted) and smeared(shuffled) == smeared(sorted)
}

test "the sharpened picture has a fixed scale, and the smear's densest cell is white" {
  density = each(1..=8)
  scans = scans_of(List.filled(784, density), [0, 4, 7])
  expect sharpened(scans).all(shade => shade == [0, 1, 3, 4, 6, 7, 8, 10, 11][density])
  expect smeared(scans).all(shade => shade == 11)
}

test "the smear adds up the rays that cross each cell" {
  for cell, shade in smeared(scans_of(blocks_at([(4, 16)]), [0, 6])) {
    crossings = [4 <= cell % 28 < 8, 16 <= cell / 28 < 20].count(crosses => crosses)
    expect shade == [0, 6, 11][crossings]
  }
}
