// A Session runs the view with no terminal.

const right = "\x1b[C"
const left = "\x1b[D"
const up = "\x1b[A"
const down = "\x1b[B"

// Returns the text on the screen after these keys are typed.
fn screen_after(keys: Str) -> Text {
  var app = App.new(), session = ui.Session.new((80, 24))
  session.send_keys(keys)
  frame = session.render((edit provider) => with ui.View = edit provider { show(edit app) })
  frame.text()
}

test "the arrows swing the beam all the way around" {
  expect screen_after("").contains("Beam 0°")
  expect screen_after(right + right).contains("Beam 30°")
  expect screen_after(left).contains("Beam 345°")
  expect screen_after(up + right).contains("Beam 105°")
  expect screen_after(down).contains("Beam 270°")
}
