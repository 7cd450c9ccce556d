// Plays with a jam: the scans that it refuses, and the message on a crate that it replaced. What
// the report says of those is in pages.tests.
import ./game { Game, down, left, right, start, up }
import ./readback

pub const replacement_message = "This crate was replaced because of the jam."

test "Space along the jam is refused for free, and the beam swings on through it" {
  var game = start(7, jam_degrees: 30)
  expect game.text().contains("[1] kettle Mk 4") and game.text().contains("[2] anchor Mk 3")
  refused = game.press("{right}{right} ")
  expect refused.contains("That direction is jammed") and refused.contains("Power ■ ■ ■")
  expect refused.contains("Beam 30° · sharpened") and not refused.contains("profile")
  expect readback.read(game.settle()).shows_picture(List.filled(784, 0))

  scanned = game.press("{right} ")
  expect scanned.contains("profile 45°") and not scanned.contains("is jammed")
  expect game.press("1\r").contains("Right! 150 points")
}

test "the jam holds from the opposite side, and when the power has run out" {
  var game = start(7, jam_degrees: 30), plain = start(7)
  opposite = game.press("{up}{up}{right}{right} ")
  expect opposite.contains("Beam 210°") and opposite.contains("That direction is jammed")

  scans = " {right.repeat(3)} {right.repeat(3)} "
  _ = game.press("{down}{down}{left}{left}{scans}")
  _ = plain.press(scans)
  expect readback.read(game.settle()).cell_colors(:left)
    == readback.read(plain.settle()).cell_colors(:left)
  expect game.text().contains("Power · · ·")
  expect game.press("{left.repeat(4)} ").contains("That direction is jammed")
  expect game.press("{right}{right} ").contains("no power for another")
}

test "the beam starts at 0° even if that's jammed" {
  var game = start(1, jam_degrees: 0)
  expect game.text().contains("[1] kettle Mk 3") and game.text().contains("[2] anchor Mk 3")
  refused = game.press(" ")
  expect refused.contains("Beam 0°") and refused.contains("That direction is jammed")
  expect game.press("{up} ").contains("profile 90°")
  expect game.press("2\r").contains("Right! 150 points")
}

test "a miss lists angles that avoid the jam" {
  var plain = start(7), jammed = start(7, jam_degrees: 15)
  expect plain.press("2\r").contains("Solvable at 15° 90° 150°")
  angles = jammed.peek().checked_angles.map(direction => "{direction * 15}°")
  expect jammed.press("2\r").contains("Solvable at {angles.join(" ")}") and not angles.has("15°")
}

test "a jam lasts the whole shift, and is kept for the next shift" {
  var game = start(7, jam_degrees: 135)
  try_the_jam = "{up}{right.repeat(3)} "
  for number in [1, 1, 2, 4, 4, 1, 3, 3] {
    expect game.press(try_the_jam).contains("That direction is jammed")
    _ = game.press("{number}\rn")
  }

  again = game.press("\r{try_the_jam}")
  expect again.contains("Crate 1 of 8") and again.contains("135° jammed")
  expect again.contains("That direction is jammed") and again.contains("Power ■ ■ ■")
}

test "without a jam, no screen mentions one, and 30° is scanned" {
  var game = start(7)
  expect game.press("{right}{right} ").contains("profile 30°") and not game.text().contains("jam")
  for keys in ["1c", "\rn" + "1\rn".repeat(7)] { expect not game.press(keys).contains("jam") }
}

test "without a jam, no screen of a shift speaks of one, or of a replacement" {
  var game = start(4)
  expect game.text().contains("[1] kettle Mk 2") and game.text().contains("[2] anchor Mk 4")
  var screens: List<Text> = [game.text()]
  for _ in 1..=8 {
    for keys in ["?", "? ", "1c", "\r", "n"] { screens.push(game.press(keys)) }
  }

  for word in ["jam", "replace"] {
    expect not screens.any(screen => screen.lower_ascii().contains(word))
  }

  expect game.text().contains("End of the shift") and not game.text().contains("*")
}

// Names these items, with no scans. Returns the numbers of the crates that arrived as replaced.
fn announced_crates(edit game: Game, picks: [Int]) -> List<Int> {
  var announced = List<Int>()
  for at, pick in picks {
    if game.text().contains(replacement_message) { announced.push(at + 1) }
    _ = game.press("{pick}\rn")
  }

  announced
}

test "a replacement arrives with a message that says so" {
  var game = start(4, jam_degrees: 90)
  arrival = game.text()
  expect arrival.contains("[1] kettle Mk 2") and arrival.contains("[2] anchor Mk 1")
  expect readback.squeezed_lines(arrival)[0]
    == "Crate 1 of 8: First day Power ■ ■ ■ 90° jammed Score 0"
  expect game.line_of_keys()
    == "←→ swing  Space scan  1-2 pick  c compare  Enter open  f filter  ? help  q quit"
  expect announced_crates(edit game, [1; 8]) == [1]
}

test "without colors, each replacement has its message" {
  var game = start(7, jam_degrees: 90)
  game.has_colors = false
  expect announced_crates(edit game, [2, 3, 2, 4, 4, 1, 3, 3]) == [1, 2, 5]
}

test "a crate that's kept with other angles isn't called replaced" {
  var game = start(15, jam_degrees: 90), plain = start(15), missed = game.fork()
  expect game.text().contains("[1] kettle Mk 3") and game.text().contains("[2] anchor Mk 2")
  expect missed.press("1\r").lines().any(line => line.trim().ends_with("Solvable at 0° 45°"))
  expect plain.press("1\r").contains("A miss") and plain.peek().checked_angles.has(6)
  expect announced_crates(edit game, [1; 8]).is_empty()
}

test "the message outlasts waiting, a resize, the help and swinging, until a scan or a pick" {
  var game = start(4, size: (79, 24), jam_degrees: 90)
  _ = game.press(" 1")
  game.session.resize((80, 24))
  expect game.wait(2s).text().contains(replacement_message)
  expect game.press("??f{right}").contains(replacement_message)
  expect game.press("c").contains("Pick by number first")
  expect game.press(right).contains(replacement_message)
  expect not game.press(each(" ", "1")).contains(replacement_message)
}

test "a refusal takes the place of a replacement's message, until the beam swings on" {
  var game = start(4, jam_degrees: 90)
  expect game.press("{up} ").contains("Power ■ ■ ■")
  expect game.message() == "That direction is jammed, so no scan was taken."
  _ = game.press(right)
  expect game.message() == "{replacement_message} Aim, and press Space to scan."
  expect game.press(" ").contains("profile 105°")
  expect game.message() == "Pick by number for 150 points, or spend 25 on another scan."
}
