import random
import extra/tui
import ./game { Game, at_crate, escape, right, up }
import ./readback

table Key | bytes: Str | is_for_table: Bool {
  compare | "c"        | true
  back    | escape     | true
  tab     | "\t"       | true
  strike  | "x"        | true
  one     | "1"        | false
  two     | "2"        | false
  three   | "3"        | false
  four    | "4"        | false
  swing   | right      | false
  turn    | up         | false
  scan    | " "        | false
  filter  | "f"        | false
}

// What a player could keep track of on paper. Candidates go by their numbers, and 0 is none.
data Notepad { count: Int, pick: Int = 0, rival: Int = 0, struck: List<Int> = [] }

fn Notepad.rival_after(self, number: Int) -> Int {
  going_round = List.filled_by(@count, steps => (number + steps) % @count + 1)
  going_round.first_where(other => other != @pick and not @struck.has(other)) else 0
}

fn Notepad.press(edit self, key: Key) {
  is_open = @rival > 0
  if key.bytes.to_int() is some(number) and number <= @count {
    if number == @rival { @rival = @pick }
    @pick = number
    @struck.retain(other => other != number)
  }

  match key {
    :compare | :back if is_open => @rival = 0
    :compare if @pick > 0 => @rival = @rival_after(@pick)
    :tab if is_open => @rival = @rival_after(@rival)
    :strike if is_open => {
      @struck.push(@rival)
      @rival = @rival_after(@rival)
    }
    else => {}
  }
}

// Returns the header, the picture and the profile, on a screen of 80 by 24.
fn scanner_and_header(edit game: Game) -> List<(List<Char>, List<tui.Style>)> {
  screen = readback.read(game.wait(20ms))
  List.filled_by(22, row => {
    width = if row == 0 { 80 } else { 40 }
    (copy screen.glyphs[row][..width], copy screen.styles[row][..width])
  })
}

// Plays the keys, and plays them again without those of the table.
fn expect_table_follows(dealt: Game, keys: [Key]) {
  var game = dealt.moved_to((80, 24)), without_table = dealt.moved_to((80, 24))
  lineup = dealt.app.shift.round.lineup()
  var notes = Notepad { count: lineup.size }
  for key in keys {
    _ = game.press(key.bytes)
    _ = without_table.press(if key.is_for_table { "" } else { key.bytes })
    notes.press(key)
    expect scanner_and_header(edit game) == scanner_and_header(edit without_table)
    if notes.rival > 0 {
      expect game.compared() == (notes.pick, notes.rival)
    } else {
      expect game.compared() is none and game.struck_out() == notes.struck.sorted()
    }
  }

  _ = game.press("\r")
  _ = without_table.press("\r")
  expect game.app.shift.round.guess == Size.of(notes.pick - 1)
  if notes.pick > 0 { expect game.render().runs() == without_table.render().runs() }
}

test "after any keys, the table is as a player's notes say, and the game as it would be without it" {
  set_time_limit(120s)
  dealt = at_crate(each(1, 4))
  var rng = random.new(each(1..=4))

  // The table's keys come up three times as often, so that it's well used.
  choices = Key.all.flat_map(key => List.filled(if key.is_for_table { 3 } else { 1 }, key))
  for _ in 0..4 {
    expect_table_follows(dealt, List.filled_by(40, _ => choices[rng.below(choices.size)]))
  }
}
