// Tests the help and the report, by playing up to them.
import ./beam { Direction }
import ./game { Game, right, start, up }
import ./jam { replacement_message }
import ./readback { squeezed_lines }

test "the help fits the smallest screen, and warns that a rating is no promise" {
  var game = start()
  lines = game.press("?").lines().map(line => Text(line.trim()))
  expect lines[0] == "Scan the Sealed Crate" and lines[23] == "? back to the game  q quit"
  expect lines.has("Tab, x        go on to the next rival, or strike it out until it's picked")
  expect lines.has("Ratings ignore the packing, so a high one is no promise.")
}

test "a whole shift ends with a report, and then another can start" {
  var game = start(5)
  for number in 1..=8 {
    expect game.text().contains("Crate {number} of 8")
    answer = game.peek().answer
    pick = if number == 8 { (answer + 1) % 4 } else { answer }
    _ = game.press(" {up} {pick + 1}\rn")
  }

  // Seven right answers, which saved 1, 2, 3, 3, 3, 3 and 4 scans.
  report = game.text()
  expect squeezed_lines(report).has("Total 1175")
  expect report.contains("missed") and report.contains("chief inspector")
  expect report.contains("--seed 5.")

  again = game.press("\r")
  expect again.contains("Crate 1 of 8") and again.contains("Score 0")
}

test "the report and the running score say how each crate went" {
  var game = start(9), rows = List<Text>(), total = 0
  for number in 1..=8 {
    (level, lineup) = (game.app.shift.level, copy game.app.shift.round.lineup())
    (answer, used, is_right) = (game.peek().answer, number % 4, number % 3 != 0)
    pick = if is_right { answer } else { (answer + 1) % lineup.size }
    opened = game.press(" {right}".repeat(used) + "{pick + 1}\r")

    points = if is_right { 100 + 25 * (level.allowance - used) } else { 0 }
    total += points
    expect opened.lines()[0].trim().ends_with("Score {total}")
    expect opened.contains("Right! {points} points") == is_right

    outcome = if is_right { "{points}" } else { "missed" }
    rows.push("{level.title} {lineup[answer].name()} {used} of {level.allowance} {outcome}")
    _ = game.press("n")
  }

  report = squeezed_lines(game.text()).join("\n")
  expect report.contains("{rows.join("\n")}\n\nTotal {total}\n")
}

test "375 points make a crate shaker, and 400 a trainee" {
  (numbers, total, title) = each(
    ([1, 1, 1, 1, 1, 2, 1, 1], 375, "crate shaker"),
    ([1, 2, 2, 1, 1, 2, 1, 1], 400, "trainee"),
  )
  var game = start(7)
  rows = squeezed_lines(game.name_each(numbers))
  expect rows.has("Total {total}") and rows.has("The depot rates you: {title}.")
}

test "each new shift from the report has a fresh seed" {
  var game = start(), seeds = Set<u32>()
  for _ in 0..3 {
    seeds.add(game.app.shift.seed)
    _ = game.press("1\rn".repeat(8) + "\r")
  }

  expect seeds.size == 3
}

test "the report's line on replaying has the jam, if there is one" {
  var jammed = start(7, jam_degrees: 135), plain = start(7)
  report = jammed.name_each([1, 1, 2, 4, 4, 1, 3, 3])
  expect squeezed_lines(report).has("Total 1775")
  expect report.contains("start with --seed 7 --jam 135.")
  expect plain.name_each([1; 8]).contains("start with --seed 7.")
}

const footnote = "* Replaced: not the crate that this seed deals without the jam."

// Returns the titles of the report's rows that have a mark.
fn marked_rows(report: Str) -> List<Text> {
  report.lines().filter(line => line.trim() != footnote).filter_map(line => {
    (title, some(_)) = line.cut('*') else return none
    Text(title.trim())
  })
}

test "a replacement is marked in the report even if it's missed" {
  var game = start(4, jam_degrees: 90)
  report = game.name_each([1; 8])
  rows = squeezed_lines(report)
  expect marked_rows(report) == ["First day"] and rows.has(footnote)
  expect rows.has("First day * anchor Mk 1 0 of 3 missed") and rows.has("Total 225")
  expect report.contains("start with --seed 4 --jam 90.")
}

test "without colors, each replacement has its mark" {
  var game = start(7, jam_degrees: 90)
  game.has_colors = false
  report = game.name_each([2, 3, 2, 4, 4, 1, 3, 3])
  expect marked_rows(report) == ["First day", "Odds and ends", "Loose bolts"]
  expect squeezed_lines(report).has("Total 1775")
}

test "a crate that's kept with other angles has no mark" {
  var game = start(15, jam_degrees: 90)
  report = game.name_each([1; 8])
  expect not report.contains("*") and not report.lower_ascii().contains("replace")
}

// Plays a shift beside the same seed with no jam, and expects to be told of exactly the crates that
// differ. It goes by what's in them, and never asks the deal what it did. Each arrival's message
// is read here too, since dealing these shifts again for jam.tests would be slow.
fn expect_told_of_differences(edit game: Game, picks: [u8]) {
  var plain = start(game.app.shift.seed), differing = List<Text>()
  for pick in picks {
    (lineup, title) = (copy game.app.shift.round.lineup(), game.app.shift.level.title)
    differs =
      lineup != plain.app.shift.round.lineup() or game.peek().contents != plain.peek().contents
    if differs { differing.push(title) }

    for screen in [game.text(), game.settle().text()] {
      expect screen.contains(replacement_message) == differs
        and screen.contains("replace") == differs
    }

    _ = game.press("{1 + pick % lineup.size}\rn")
    _ = plain.press("1\rn")
  }

  report = game.text()
  expect marked_rows(report) == differing
  expect report.count(footnote) == if differing.is_empty() { 0 } else { 1 }
  expect_columns_lined_up(report, game.app.shift.log.map(entry => entry.contents.name()))
}

fn expect_columns_lined_up(report: Str, contents: [Text]) {
  lines = report.lines().map(line => Text(line.trim_end()))
  top = lines.find_where(line => line.ends_with("Points")) else panic("there's no heading")
  for at, name in contents {
    (heading, row) = (lines[top], lines[top + 2 + at])
    expect row.skip(0, " ") == heading.skip(0, " ") and row.size == heading.size
    expect row.find_bytes(name) == heading.find_bytes("Inside")
    expect row.find_bytes(" of ") == heading.find_bytes("Scans")
  }
}

test "a crate is called replaced exactly when it isn't the one that's dealt without the jam" (
  seed: u32,
  other_jam: Direction?,
  picks: [u8; 8],
  has_colors: Bool,
) {
  set_time_limit(120s)
  angle = other_jam.map(direction => 15 * direction) else 90  // Only 90° replaces many crates.
  var game = start(seed, jam_degrees: angle)
  game.has_colors = has_colors
  expect_told_of_differences(edit game, picks)
}

test "a new shift has its own messages and marks, and none from the last" {
  set_time_limit(120s)
  var game = start(7, jam_degrees: 90)
  for _ in 0..2 {
    expect_told_of_differences(edit game, [0; 8])
    expect game.press("\r").contains("Crate 1 of 8")
  }
}
