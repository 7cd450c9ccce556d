// Which screen is shown, and what each key does.
import extra/term_ui as ui
import extra/tui { Frame }
import ./app { App }
import ./crate_view
import ./layout
import ./pages
import ./paint
import ./shift

const quarter_turn = 6

// How long the rays stay over the picture after the beam stops.
const aiming_time = 900ms
const sweep_step = 20ms

// This runs again after every key or timer, so the state only changes inside a handler.
pub fn show(edit app: App, has_colors: Bool) {
  if ui.is_pressed(:char('q')) { ui.quit() }
  ui.with_size((columns, rows) => {
    // Keys are ignored while the game is hidden, so that no scan is spent unseen.
    layout = layout.of(columns, rows, has_colors) else return ask_for_room(columns, rows)
    match app.page {
      :crate => handle_crate(edit app)
      :help => if ui.is_pressed(:char('?')) or ui.is_pressed(:escape) { app.close_help() }
      :report => if is_enter_pressed() { app = App.new(shift.fresh_seed(), app.shift.round.jam()) }
    }

    ui.canvas((edit frame) => draw(edit frame, layout, app))
  })
}

// Inside tmux, the keypad's Enter arrives as a line feed, which is read as Ctrl-J.
fn is_enter_pressed() -> Bool {
  ui.is_pressed(:enter) or ui.is_pressed(:char('j'), mods: :ctrl)
}

fn ask_for_room(columns: Int, rows: Int) {
  needed = "{layout.min_columns} by {layout.min_rows}"
  ui.text("This terminal is {columns} by {rows}. Make it at least {needed}, or press q to quit.")
}

fn handle_crate(edit app: App) {
  if ui.is_pressed(:char('?')) { app.show_help() }
  if ui.is_pressed(:char('f')) { app.toggle_filter() }
  if not app.is_crate_open() { return handle_sealed_crate(edit app) }

  // This isn't Enter, or holding that key a moment too long would skip the truth.
  if ui.is_pressed(:char('n')) { app.move_on() }
}

fn handle_sealed_crate(edit app: App) {
  if ui.is_pressed(:right) { app.swing(1) }
  if ui.is_pressed(:left) { app.swing(-1) }
  if ui.is_pressed(:up) { app.swing(quarter_turn) }
  if ui.is_pressed(:down) { app.swing(-quarter_turn) }
  if ui.is_pressed(:char(' ')) { app.take_scan() }
  if is_enter_pressed() { app.open_crate() }
  for at, digit in ['1', '2', '3', '4'] {
    if ui.is_pressed(:char(digit)) { app.set_pick(at) }
  }

  handle_light_table(edit app)

  if app.is_sweeping() and ui.every("sweep", sweep_step) { app.advance_sweep() }

  // The timer is named after the position, so each swing starts it again.
  hides_picture = app.is_aiming and not app.shift.round.scans.is_empty()
  if hides_picture and ui.after("aim {app.position}", aiming_time) { app.stop_aiming() }
}

fn handle_light_table(edit app: App) {
  if not app.is_table_open() {
    if ui.is_pressed(:char('c')) { app.open_table() }
    return
  }

  if ui.is_pressed(:char('c')) or ui.is_pressed(:escape) { app.close_table() }
  if ui.is_pressed(:tab) { app.next_rival() }
  if ui.is_pressed(:char('x')) { app.strike_rival() }
}

fn draw(edit frame: Frame, layout: layout.Layout, app: App) {
  paint.clear(edit frame)
  match app.page {
    :crate => crate_view.draw(edit frame, layout, app)
    :help => pages.draw_help(edit frame, layout)
    :report => pages.draw_report(edit frame, layout, app.shift)
  }
}
