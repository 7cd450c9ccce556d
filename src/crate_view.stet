// Draws the main screen, on which a crate is scanned and then opened.
import extra/tui { Frame }
import ./app { App, KeyOutcome }
import ./beam
import ./items { Item }
import ./layout { Layout }
import ./levels { Level }
import ./lineup_view
import ./paint
import ./round { Round, points_per_saved_scan }
import ./scanner_view { Scanner }
import ./table_view { LightTable }
import ./truth_view

pub fn draw(edit frame: Frame, layout: Layout, app: App) {
  round = app.shift.round
  draw_header(edit frame, layout, app)
  scanner = Scanner {
    picture: app.picture(),
    scanned: round.scans.map(taken => taken.direction),
    beam: if app.is_crate_open() { none } else { app.position },
    is_aiming: app.is_aiming,
  }

  scanner_view.draw(edit frame, layout, scanner)
  draw_profile_panel(edit frame, layout, app)

  if (round.truth(), round.guess) is (some(truth), some(guess)) {
    (answer, named) = (round.lineup()[truth.answer], round.lineup()[guess])
    truth_view.draw(edit frame, layout, truth, answer, named)
    keys = if app.shift.level.next() is none { "n end the shift" } else { "n next crate" }
    draw_footer(edit frame, layout, verdict(round, named), keys)
  } else if app.pair_on_table() is some((pick, rival)) {
    table_view.draw(edit frame, layout, LightTable {
      lineup: copy round.lineup(),
      pick,
      rival,
      picture: if round.scans.is_empty() { none } else { scanner.picture },
      scanned: scanner.scanned,
      jam: round.jam(),
      beam: beam.direction(app.position),
    })

    draw_footer(edit frame, layout, advice(app), sealed_keys(round, "c lineup"))
  } else {
    lineup_view.draw(edit frame, layout, round.lineup(), app.pick, app.struck)
    draw_footer(edit frame, layout, advice(app), sealed_keys(round, "c compare"))
  }
}

// Nothing calls this. It proves that a sealed crate's screen shows nothing of what's inside but the
// scans: if those are the same in two games, so is every character and color.
pub fn keeps_the_secret(blank: Frame, layout: Layout, a: App, b: App) -> ProofOnly<Bool> {
  proved require a.differs_only_in_secrets(b)

  claim result

  var one = copy blank, other = copy blank
  draw(edit one, layout, a)
  draw(edit other, layout, b)
  proof_only(identical(one, other))
}

fn sealed_keys(round: Round, table_key: Str) -> Text {
  "←→ swing  Space scan  1-{round.lineup().size} pick  {table_key}  Enter open"
}

fn draw_footer(edit frame: Frame, layout: Layout, message: Str, keys: Str) {
  all_keys = "{keys}  f filter  ? help  q quit"
  paint.centered(edit frame, layout.screen, frame.rows - 2, message)
  paint.centered(edit frame, layout.screen, frame.rows - 1, all_keys, paint.muted)
}

const header_margin = 1

// The jam's warning leaves this much room for the score, so that it stays put as the score grows.
const widest_score = "Score 1775".size
const gap_before_score = 4

fn draw_header(edit frame: Frame, layout: Layout, app: App) {
  (level, round) = (app.shift.level, app.shift.round)
  paint.text(
    edit frame,
    header_margin,
    0,
    "Crate {Int(level) + 1} of {Level.all.size}: {level.title}",
  )

  power = "■ ".repeat(round.scans_left()) + "· ".repeat(round.scans.size)
  paint.centered(edit frame, layout.screen, 0, "Power {power}", paint.accent)

  (score, score_end) = ("Score {app.shift.score()}", frame.columns - header_margin)
  paint.text(edit frame, score_end - score.size, 0, score)

  jam = round.jam() else return
  warning = "{beam.degrees(jam)}° jammed"
  warning_end = score_end - widest_score - gap_before_score
  paint.text(edit frame, warning_end - tui.display_width(warning), 0, warning, paint.accent)
}

// Shows the scan that's under the beam, or else the latest one, dimmed. A caption goes below.
fn draw_profile_panel(edit frame: Frame, layout: Layout, app: App) {
  scans = app.shift.round.scans
  under_beam = scans.first_where(taken => taken.direction == beam.direction(app.position))
  var caption = "Beam {beam.degrees(app.position)}°"
  if scans.last() is some(latest) {
    shown = under_beam else latest

    // A crate's profiles share a scale, so that they can be compared.
    peak = scans.flat_map(taken => taken.profile).max() else panic("there's a scan")
    ink = if under_beam is none { paint.muted } else { paint.accent }
    scanner_view.draw_profile_bars(
      edit frame,
      layout,
      shown,
      app.rays_shown(shown.direction),
      peak,
      ink,
    )
    caption.add(" · profile {beam.degrees(shown.direction)}°")
  }

  caption.add(if app.is_filter_on { " · sharpened" } else { " · raw smear" })
  paint.centered(edit frame, layout.profile, layout.profile.bottom(), caption, paint.muted)
}

table refusal(outcome: KeyOutcome) -> Str? {
  :scan(:jammed)       => "That direction is jammed, so no scan was taken."
  :scan(:repeated)     => "Those rays are already scanned, so no power was used."
  :scan(:out_of_power) => "There's no power for another scan. Pick by number."
  :scan(_)             => none
  :no_pick             => "Pick by number first, and then press c to compare."
  :no_rival            => "No rival is left. Pick one that's struck out to restore it."
}

fn advice(app: App) -> Text {
  round = app.shift.round
  if app.key_outcome is some(outcome) and refusal(outcome) is some(message) { return message }

  stake = round.points_at_stake()
  if app.pick is some(pick) {
    return "Enter names the {round.lineup()[pick].name()} and opens the crate, for {stake} points."
  }

  if round.scans.is_empty() { return arrival_message(round) }

  if round.scans_left() == 0 {
    return "That was the last scan. Pick by number, for {stake} points."
  }

  "Pick by number for {stake} points, or spend {points_per_saved_scan} on another scan."
}

fn arrival_message(round: Round) -> Text {
  if round.is_replacement() {
    "This crate was replaced because of the jam. Aim, and press Space to scan."
  } else {
    "Swing the beam with the arrows, and press Space to scan."
  }
}

fn verdict(round: Round, named: Item) -> Text {
  if round.points() == 0 { return "A miss: you named the {named.name()}." }
  "Right! {round.points()} points, with {round.scans_left().with_noun("scan", "scans")} to spare."
}
