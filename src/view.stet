// Which screen is shown, and what each key does.
import extra/term_ui as ui
import extra/tui { Frame }
import ./app { App }
import ./crate_view
import ./layout
import ./paint

const quarter_turn = 6

// How long the rays stay over the picture after the beam stops.
const aiming_time = 900ms

// This runs again after every key or timer, so the state only changes inside a handler.
pub fn show(edit app: App) {
  if ui.is_pressed(:char('q')) { ui.quit() }
  ui.with_size((columns, rows) => {
    // Keys are ignored while the game is hidden, so that no scan is spent unseen.
    layout = layout.of(columns, rows) else return ask_for_room(columns, rows)
    if ui.is_pressed(:char('f')) { app.toggle_filter() }
    if not app.is_open() { handle_sealed_crate(edit app) }
    ui.canvas((edit frame) => draw(edit frame, layout, app))
  })
}

fn ask_for_room(columns: Int, rows: Int) {
  needed = "{layout.min_columns} by {layout.min_rows}"
  ui.text("This terminal is {columns} by {rows}. Make it at least {needed}, or press q to quit.")
}

fn handle_sealed_crate(edit app: App) {
  if ui.is_pressed(:right) { app.swing(1) }
  if ui.is_pressed(:left) { app.swing(-1) }
  if ui.is_pressed(:up) { app.swing(quarter_turn) }
  if ui.is_pressed(:down) { app.swing(-quarter_turn) }
  if ui.is_pressed(:char(' ')) { app.take_scan() }
  if ui.is_pressed(:enter) { app.open_crate() }
  for at, digit in ['1', '2', '3', '4'] {
    if ui.is_pressed(:char(digit)) { app.choose(at) }
  }

  // The timer is named after the position, so each swing starts it again.
  hides_picture = app.is_aiming and not app.shift.round.scans.is_empty()
  if hides_picture and ui.after("aim {app.position}", aiming_time) { app.stop_aiming() }
}

fn draw(edit frame: Frame, layout: layout.Layout, app: App) {
  paint.clear(edit frame)
  crate_view.draw(edit frame, layout, app)
}
