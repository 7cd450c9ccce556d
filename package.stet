stet 55 sha384:26ddffcae810c9e652173bd82c143449b901fbec22662ef3d37be99e9c436ea6b13803723d2f2c6d0cbd96cded67af8a

// All that this program may access. If its code needs more, stet check says what to add.
limits src/main.stet
  may run nothing

  // Only the rules scan or open a crate, so that the screen can't reach the answer by mistake.
  only src/round may use src/sealed.Crate.open, src/sealed.Crate.scan
  only src/shift may use src/round.Round.name, src/round.Round.take_scan, src/sealed.deal
  only src/shift may use src/sealed.deal_with_jam

  // Nor can the drawing code get at it by playing on a copy of the game, or dealing the seed again.
  only src/app may use src/shift.Shift.new, src/shift.Shift.name, src/shift.Shift.take_scan
  only src/app may use src/shift.Shift.deal_next
  only src/view may use src/app.App.open_crate, src/app.App.take_scan, src/app.App.move_on
  only src/main, src/view may use src/app.App.new
