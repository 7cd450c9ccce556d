// Draws the main screen, on which a crate is scanned.
import extra/tui { Frame }
import ./app { App }
import ./beam
import ./layout { Layout }
import ./levels { Level }
import ./paint
import ./scanner_view { Scanner }

pub fn draw(edit frame: Frame, layout: Layout, app: App) {
  draw_header(edit frame, layout, app)
  scanner_view.draw(edit frame, layout, Scanner {
    picture: app.picture(),
    scanned: app.shift.round.scans.map(taken => taken.direction),
    beam: app.position,
    is_aiming: app.is_aiming,
  })

  draw_profile(edit frame, layout, app)

  paint.centered(edit frame, layout.screen, frame.rows - 2, message(app))
  keys = "arrows swing  Space scan  f filter  q quit"
  paint.centered(edit frame, layout.screen, frame.rows - 1, keys, paint.muted)
}

fn draw_header(edit frame: Frame, layout: Layout, app: App) {
  (level, round) = (app.shift.level, app.shift.round)
  paint.text(edit frame, 1, 0, "Crate {Int(level) + 1} of {Level.all.size}: {level.title}")

  power = "■ ".repeat(round.scans_left()) + "· ".repeat(round.scans.size)
  paint.centered(edit frame, layout.screen, 0, "Power {power}", paint.accent)

  score = "Score {app.shift.score()}"
  paint.text(edit frame, frame.columns - score.size - 1, 0, score)
}

// Shows the scan that's under the beam, or else the latest one, dimmed.
fn draw_profile(edit frame: Frame, layout: Layout, app: App) {
  scans = app.shift.round.scans
  under_beam = scans.first_where(taken => taken.direction == beam.direction(app.position))
  var caption = "Beam {beam.degrees(app.position)}°"
  if scans.last() is some(latest) {
    shown = under_beam else latest

    // A crate's profiles share a scale, so that they can be compared.
    peak = scans.flat_map(taken => taken.profile).max() else panic("there's a scan")
    ink = if under_beam is none { paint.muted } else { paint.accent }
    scanner_view.draw_profile(edit frame, layout, shown, peak, ink)
    caption.add(" · profile {beam.degrees(shown.direction)}°")
  }

  caption.add(if app.is_filter_on { " · sharpened" } else { " · raw smear" })
  paint.centered(edit frame, layout.profile, layout.profile.bottom(), caption, paint.muted)
}

fn message(app: App) -> Text {
  round = app.shift.round
  if app.last_scan == :repeated {
    return "Those rays are already scanned, so no power was used."
  }

  if app.last_scan == :out_of_power { return "There's no power for another scan." }
  if round.scans.is_empty() {
    return "Swing the beam with the arrows, and press Space to scan."
  }

  "{round.scans_left().with_noun("scan", "scans")} left."
}
