// Plays the light table by its keys: which pair is compared, and what's struck out. How the table
// is drawn is in table_view.tests.
import random
import extra/tui
import ./game { Game, at_crate, escape, right, up }
import ./readback

test "c or Escape brings the lineup back" {
  var game = at_crate(4)
  _ = game.press("3")
  lineup = game.render().runs()
  _ = game.press("c")
  expect game.compared() == (3, 4)
  _ = game.press(each("c", escape))
  expect game.render().runs() == lineup
}

test "Tab keeps the only rival, and does nothing while the table is shut" {
  var game = at_crate(1)
  _ = game.press(each("c", "1", "1  ", "1c"))
  before = game.render().runs()
  _ = game.press("\t")
  expect game.render().runs() == before
}

test "striking out the only rival shuts the table, until picking it restores it" {
  var game = at_crate(1)
  _ = game.press("1c\tx")
  expect game.compared() is none and game.struck_out() == [2]
  expect game.press("c").contains("No rival is left") and game.compared() is none

  screen = game.press("2c")
  expect game.compared() == (2, 1)
  expect screen.contains("Power ■ ■ ■") and screen.contains("Enter names the anchor Mk 3")
}

test "picking a struck candidate at the table restores it, and keeps the rival" {
  var game = at_crate(6)
  _ = game.press("1cx2")
  expect game.compared() == (2, 3)
  _ = game.press("c")
  expect game.struck_out() == []
}

test "a candidate that was struck out can be named, and the next crate starts afresh" {
  var game = at_crate(6)
  _ = game.press("2cxxx")
  expect game.compared() is none and game.struck_out() == [1, 3, 4]

  opened = game.press("1\r")
  expect opened.contains("Right! 225 points") and game.press("c") == opened

  next = game.press("n")
  expect next.contains("Crate 7 of 8") and next.contains("[4]") and not next.contains("> [")
  expect game.compared() is none and game.struck_out() == []
}

table Key | bytes: Str | is_for_table: Bool {
  compare | "c"        | true
  back    | escape     | true
  tab     | "\t"       | true
  strike  | "x"        | true
  one     | "1"        | false
  two     | "2"        | false
  three   | "3"        | false
  four    | "4"        | false
  swing   | right      | false
  turn    | up         | false
  scan    | " "        | false
  filter  | "f"        | false
}

// What a player could keep track of on paper. Candidates go by their numbers, and 0 is none.
data Notepad { count: Int, pick: Int = 0, rival: Int = 0, struck: List<Int> = [] }

fn Notepad.rival_after(self, number: Int) -> Int {
  going_round = List.filled_by(@count, steps => (number + steps) % @count + 1)
  going_round.first_where(other => other != @pick and not @struck.has(other)) else 0
}

fn Notepad.press(edit self, key: Key) {
  is_table_open = @rival > 0
  if key.bytes.to_int() is some(number) and number <= @count {
    if number == @rival { @rival = @pick }
    @pick = number
    @struck.retain(other => other != number)
  }

  match key {
    :compare | :back if is_table_open => @rival = 0
    :compare if @pick > 0 => @rival = @rival_after(@pick)
    :tab if is_table_open => @rival = @rival_after(@rival)
    :strike if is_table_open => {
      @struck.push(@rival)
      @rival = @rival_after(@rival)
    }
    else => {}
  }
}

// Returns the header, the picture and the profile, on a screen of 80 by 24.
fn scanner_and_header(edit game: Game) -> List<(List<Char>, List<tui.Style>)> {
  screen = readback.read(game.wait(20ms))
  List.filled_by(22, row => {
    width = if row == 0 { 80 } else { 40 }
    (copy screen.glyphs[row][..width], copy screen.styles[row][..width])
  })
}

// Plays the keys, and plays them again without those of the table.
fn expect_table_follows(dealt: Game, keys: [Key]) {
  var game = dealt.fork(), without_table = dealt.fork()
  lineup = dealt.app.shift.round.lineup()
  var notes = Notepad { count: lineup.size }
  for key in keys {
    _ = game.press(key.bytes)
    if not key.is_for_table { _ = without_table.press(key.bytes) }
    notes.press(key)
    expect scanner_and_header(edit game) == scanner_and_header(edit without_table)
    if notes.rival > 0 {
      expect game.compared() == (notes.pick, notes.rival)
    } else {
      expect game.compared() is none and game.struck_out() == notes.struck.sorted()
    }
  }

  _ = game.press("\r")
  _ = without_table.press("\r")
  expect game.app.shift.round.guess == Size.of(notes.pick - 1)
  if notes.pick > 0 { expect game.render().runs() == without_table.render().runs() }
}

test "after any keys, the table is as a player's notes say, and the game as it would be without it" {
  set_time_limit(120s)
  dealt = at_crate(each(1, 4))
  var rng = random.new(each(1..=4))

  // The table's keys come up three times as often, so that it's well used.
  choices = Key.all.flat_map(key => List.filled(if key.is_for_table { 3 } else { 1 }, key))
  for _ in 0..4 {
    expect_table_follows(dealt, List.filled_by(40, _ => choices[rng.below(choices.size)]))
  }
}
