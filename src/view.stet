// What the screen shows, and what each key does.
import extra/term_ui as ui
import extra/tui { Frame }
import ./app { App }
import ./beam
import ./grid
import ./paint { Area }
import ./scanner_view

const quarter_turn = 6

// This runs again after every key or timer, so the state only changes inside a handler.
pub fn show(edit app: App) {
  if ui.is_pressed(:right) { app.swing(1) }
  if ui.is_pressed(:left) { app.swing(-1) }
  if ui.is_pressed(:up) { app.swing(quarter_turn) }
  if ui.is_pressed(:down) { app.swing(-quarter_turn) }
  if ui.is_pressed(:char('q')) { ui.quit() }
  ui.canvas((edit frame) => draw(edit frame, app))
}

fn draw(edit frame: Frame, app: App) {
  paint.clear(edit frame)
  room = Area { left: 0, top: 1, columns: frame.columns, rows: frame.rows - 2 }
  scanner_view.draw_crate(
    edit frame,
    paint.fit(room, scanner_view.width, scanner_view.height),
    cell => scanner_view.beam_ink(app.position, cell % grid.side, cell / grid.side) else 16,
    (x, y) => scanner_view.beam_ink(app.position, x, y) else paint.backdrop,
  )
  paint.centered(edit frame, room, 0, "Beam {beam.degrees(app.position)}°", paint.accent)
  paint.centered(edit frame, room, room.bottom(), "arrows swing the beam   q quits", paint.muted)
}
