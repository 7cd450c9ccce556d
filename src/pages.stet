// Draws the screens that are only text: the help, and the report at the end of a shift.
import extra/tui { Frame }
import ./beam
import ./layout { Layout }
import ./paint
import ./shift { Entry, Shift }

const help = """
  The crate holds one thing from the lineup, upright and in the middle.
  Work out which, using as few scans as you can.

  Left, Right   swing the beam by 15°
  Up, Down      swing it by 90°
  Space         scan, and smear the profile back across the picture
  f             switch between the sharpened picture and the raw smear
  1-4, Enter    pick a silhouette, then name it and open the crate
  c             compare your pick with a rival, until c or Escape
  Tab, x        go on to the next rival, or strike it out until it's picked

  A scan tells how much each ray crossed, but not where along the ray.
  So a few scans leave streaks, and bright ghosts where streaks cross.
  To tell twins apart, aim so that the parts in which they differ fall
  on different rays. The light table, on c, shows the picture in just
  those parts, and rates how well each direction parts the pair.
  Ratings ignore the packing, so a high one is no promise.

  The right name scores 100, and 25 more for each unused scan.
  Every crate can be solved with the power that you're given.
  """

pub fn draw_help(edit frame: Frame, layout: Layout) {
  lines = help.lines().map(line => Text(line))
  draw_page(edit frame, layout, "Scan the Sealed Crate", lines, "? back to the game  q quit")
}

pub fn draw_report(edit frame: Frame, layout: Layout, shift: Shift) {
  var lines: List<Text> = [report_row("Crate", "Inside", "Scans", "Points"), ""]
  for entry in shift.log { lines.push(entry_row(entry)) }
  lines.push("")
  lines.push(report_row("Total", "", "", "{shift.score()}"))
  lines.push("")
  if shift.log.any(entry => entry.is_replacement) {
    lines.push("* Replaced: not the crate that this seed deals without the jam.")
    lines.push("")
  }

  lines.push("The depot rates you: {rank(shift.score())}.")
  jam_option = shift.round.jam().map(jam => " --jam {beam.degrees(jam)}") else ""
  lines.push("To get these crates again, start with --seed {shift.seed}{jam_option}.")
  draw_page(edit frame, layout, "End of the shift", lines, "Enter new shift  q quit")
}

fn entry_row(entry: Entry) -> Text {
  scans = "{entry.scans_used} of {entry.level.allowance}"
  points = if entry.points == 0 { "missed" } else { "{entry.points}" }
  mark = if entry.is_replacement { " *" } else { "" }
  report_row("{entry.level.title}{mark}", entry.contents.name(), scans, points)
}

fn report_row(crate: Str, contents: Str, scans: Str, points: Str) -> Text {
  "{crate.pad_end(20)}{contents.pad_end(16)}{scans.pad_start(6)}{points.pad_start(10)}"
}

// Naming all eight crates with no scan to spare scores 800.
table rank(score: Int) -> Str {
  1200..     => "X-ray eyes"
  1000..1200 => "chief inspector"
  800..1000  => "inspector"
  400..800   => "trainee"
  else       => "crate shaker"
}

fn draw_page(edit frame: Frame, layout: Layout, title: Str, lines: [Text], keys: Str) {
  width = lines.map(line => tui.display_width(line)).max() else 0
  (left, top) = ((frame.columns - width) / 2, (frame.rows - lines.size) / 2)
  paint.centered(edit frame, layout.screen, top - 2, title, paint.accent)
  for at, line in lines { paint.text(edit frame, left, top + at, line) }
  paint.centered(edit frame, layout.screen, frame.rows - 1, keys, paint.muted)
}

test rank {
  0    => "crate shaker"
  775  => "trainee"
  800  => "inspector"
  1000 => "chief inspector"
  1200 => "X-ray eyes"
}
