// Tests what the player is told about a crate that the jam replaced.
import ./beam { Direction }
import ./game { Game, right, start }

const notice = "This crate was replaced because of the jam."
const footnote = "* Replaced: not the crate that this seed deals without the jam."

// Names these items, with no scans. Returns the numbers of the crates that arrived with the notice.
fn play_shift(edit game: Game, picks: [Int]) -> List<Int> {
  var announced = List<Int>()
  for at, pick in picks {
    if game.press("").contains(notice) { announced.push(at + 1) }
    _ = game.press("{pick}\rn")
  }

  announced
}

// Returns the titles of the report's rows that have a mark.
fn marked_rows(report: Str) -> List<Text> {
  report.lines().filter(line => line.trim() != footnote).filter_map(line => {
    (title, some(_)) = line.cut('*') else return none
    Text(title.trim())
  })
}

test "a replaced crate arrives with a notice, and is marked in the report even if it's missed" {
  var game = start(4, jam: 6)
  arrival = game.press("")
  expect arrival.contains("[1] kettle Mk 2") and arrival.contains("[2] anchor Mk 1")
  expect arrival.lines()[0].words().list().join(" ")
    == "Crate 1 of 8: First day Power ■ ■ ■ 90° jammed Score 0"
  expect arrival.lines()[23].trim()
    == "←→ swing  Space scan  1-2 pick  c compare  Enter open  f filter  ? help  q quit"
  expect play_shift(edit game, [1; 8]) == [1]

  report = game.press("")
  rows = report.lines().map(line => line.words().list().join(" "))
  expect marked_rows(report) == ["First day"] and rows.has(footnote)
  expect rows.has("First day * anchor Mk 1 0 of 3 missed") and rows.has("Total 225")
  expect report.contains("start with --seed 4 --jam 90.")
}

test "without colors, each replaced crate has its notice and its mark" {
  var game = start(7, jam: 6)
  game.has_colors = false
  expect play_shift(edit game, [2, 3, 2, 4, 4, 1, 3, 3]) == [1, 2, 5]

  report = game.press("")
  expect marked_rows(report) == ["First day", "Odds and ends", "Loose bolts"]
  expect report.lines().any(line => line.words().list() == ["Total", "1775"])
}

test "a crate that's kept with other angles has no notice and no mark" {
  var game = start(15, jam: 6), plain = start(15), missed = game.moved_to((80, 24))
  expect game.press("").contains("[1] kettle Mk 3") and game.press("").contains("[2] anchor Mk 2")
  expect missed.press("1\r").lines().any(line => line.trim().ends_with("Solvable at 0° 45°"))
  expect plain.press("1\r").contains("A miss") and plain.peek().plan.has(6)
  expect play_shift(edit game, [1; 8]).is_empty()

  report = game.press("")
  expect not report.contains("*") and not report.lower_ascii().contains("replace")
}

test "without a jam, no screen of a shift speaks of one, or of a replacement" {
  var game = start(4)
  expect game.press("").contains("[1] kettle Mk 2") and game.press("").contains("[2] anchor Mk 4")
  for _ in 1..=8 {
    for keys in ["", "?", "? ", "1c", "\r", "n"] {
      screen = game.press(keys).lower_ascii()
      expect not screen.contains("jam") and not screen.contains("replace")
    }
  }

  expect game.press("").contains("End of the shift") and not game.press("").contains("*")
}

test "the notice outlasts waiting, a resize, the help and swinging, until a scan or a pick" {
  var game = start(4, size: (79, 24), jam: 6)
  _ = game.press(" 1")
  game.session.resize((80, 24))
  expect game.wait(2s).text().contains(notice)
  expect game.press("??f{right}").contains(notice)
  expect game.press("c").contains("Pick by number first")
  expect game.press(right).contains(notice)
  expect not game.press(each(" ", "1")).contains(notice)
}

// Plays a shift beside the same seed with no jam, and expects to be told of exactly the crates that
// differ. It goes by what's in them, and never asks the deal what it did.
fn expect_told_of_differences(edit game: Game, picks: [u8]) {
  var plain = start(game.app.shift.seed), differing = List<Text>()
  for pick in picks {
    (lineup, title) = (copy game.app.shift.round.lineup(), game.app.shift.level.title)
    differs =
      lineup != plain.app.shift.round.lineup() or game.peek().contents != plain.peek().contents
    if differs { differing.push(title) }

    for screen in [game.press(""), game.settle().text()] {
      expect screen.contains(notice) == differs and screen.contains("replace") == differs
    }

    _ = game.press("{1 + pick % lineup.size}\rn")
    _ = plain.press("1\rn")
  }

  report = game.press("")
  expect marked_rows(report) == differing
  expect report.count(footnote) == if differing.is_empty() { 0 } else { 1 }
  expect_columns_lined_up(report, game.app.shift.log.map(entry => entry.contents.name()))
}

fn expect_columns_lined_up(report: Str, contents: [Text]) {
  lines = report.lines().map(line => Text(line.trim_end()))
  top = lines.find_where(line => line.ends_with("Points")) else panic("there's no heading")
  for at, name in contents {
    (heading, row) = (lines[top], lines[top + 2 + at])
    expect row.skip(0, " ") == heading.skip(0, " ") and row.size == heading.size
    expect row.find_bytes(name) == heading.find_bytes("Inside")
    expect row.find_bytes(" of ") == heading.find_bytes("Scans")
  }
}

test "a crate is called replaced exactly when it isn't the one that's dealt without the jam" (
  seed: u32,
  other_jam: Direction?,
  picks: [u8; 8],
  has_colors: Bool,
) {
  set_time_limit(120s)
  var game = start(seed, jam: other_jam else 6)  // Only 90° replaces many crates.
  game.has_colors = has_colors
  expect_told_of_differences(edit game, picks)
}

test "a new shift has its own notices and marks, and none from the last" {
  set_time_limit(120s)
  var game = start(7, jam: 6)
  for _ in 0..2 {
    expect_told_of_differences(edit game, [0; 8])
    expect game.press("\r").contains("Crate 1 of 8")
  }
}
