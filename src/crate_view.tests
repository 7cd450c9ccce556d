import ./game { Game, every_crate, left, right, up }

// Returns every screen of a game that uses each key but Enter, and runs out of power.
fn screens_until_opening(edit game: Game) -> List<List<List<tui.Run>>> {
  var screens: List<List<List<tui.Run>>> = [game.render().runs()]
  for keys in [" ", " ", "{up} ", "f", "1", "{right} ", "?", "?2", "f{left}{left} 3", "n4"] {
    _ = game.press(keys)
    screens.push(game.wait(60ms).runs())
  }

  for _ in 0..3 {
    _ = game.press("{left} ")
    screens.push(game.wait(60ms).runs())
  }

  expect game.press("{left} ").contains("no power for another")
  screens.push(game.render().runs())
  screens
}

// The proof compares two games at one moment. This also covers what the keys and timers remember.
test "at every crate, games whose scans agree look the same until the crate is opened" {
  for at, dealt in every_crate(2) {
    var plays = List<List<List<List<tui.Run>>>>(), verdicts = Set<Text>()
    for answer in 0..dealt.app.shift.round.lineup().size {
      var game = dealt.moved_to((80, 24), has_colors: at % 3 != 1)
      app.disguise(edit game.app, answer)
      plays.push(screens_until_opening(edit game))
      verdicts.add(game.press("\r"))
    }

    expect plays.all(screens => screens == plays[0])
    expect verdicts.size == plays.size  // The answers did differ.
  }
}
