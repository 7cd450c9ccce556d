// Draws text and pixels on a frame. A terminal's cell holds two pixels, one above the other.
import extra/tui { Frame, Style }

// `color` is one of the terminal's 256 numbered colors, which look the same whatever its theme is.
// A terminal that lacks them shows `tone`, as one of five shading characters. Tones get blended, so
// an ink that has to be recognized there has a `symbol` too.
pub data Ink { color: u8, tone: Tone, symbol: Char? }

pub type Tone = Int where 0 <= it <= 4

pub fn Ink.new(color: u8, tone: Tone, symbol: Char? = none) -> Ink { Ink { color, tone, symbol } }

pub const backdrop = Ink(233, 0)
pub const normal = Ink(252, 4)
pub const muted = Ink(245, 2)
pub const accent = Ink(220, 4)

pub data Area { left: Int, top: Int, columns: Int, rows: Int }

pub fn Area.bottom(self) -> Int { @top + @rows }

fn style(ink: Ink, background: Ink = backdrop) -> Style {
  Style { color: :numbered(ink.color), background: :numbered(background.color) }
}

pub fn clear(edit frame: Frame) {
  blank = " ".repeat(frame.columns)
  for row in 0..frame.rows { frame.put(0, row, blank, style(normal)) }
}

pub fn text(edit frame: Frame, column: Int, row: Int, words: Str, ink: Ink = normal) {
  frame.put(column, row, words, style(ink))
}

// Writes one line in the middle of the area's columns.
pub fn centered(edit frame: Frame, area: Area, row: Int, words: Str, ink: Ink = normal) {
  text(edit frame, area.left + (area.columns - tui.display_width(words)) / 2, row, words, ink)
}

// Fills the area with pixels, which are numbered from its top left.
pub fn pixels(edit frame: Frame, area: Area, has_colors: Bool, ink_at: fn(Int, Int) -> Ink) {
  for row in 0..area.rows {
    for x in 0..area.columns {
      (upper, lower) = (ink_at(x, 2 * row), ink_at(x, 2 * row + 1))
      if has_colors {
        glyph = if upper == lower { " " } else { "▀" }
        frame.put(area.left + x, area.top + row, glyph, style(upper, lower))
      } else if symbol(upper, lower) is some(glyph) {
        text(edit frame, area.left + x, area.top + row, "{glyph}")
      } else {
        text(edit frame, area.left + x, area.top + row, shading(upper.tone, lower.tone))
      }
    }
  }
}

// A legend is a sample of an ink, a space, and what the ink means.
const sample_width = 2
const meaning_offset = sample_width + 1

pub fn legend(edit frame: Frame, left: Int, row: Int, has_colors: Bool, ink: Ink, meaning: Str) {
  sample = Area { left, top: row, columns: sample_width, rows: 1 }
  pixels(edit frame, sample, has_colors, (_, _) => ink)
  text(edit frame, left + meaning_offset, row, meaning)
}

pub fn legend_width(meaning: Str) -> Int { meaning_offset + tui.display_width(meaning) }

// A pixel's symbol fills the character, unless that would hide a lighter pixel.
fn symbol(upper: Ink, lower: Ink) -> Char? {
  if upper.tone > lower.tone { return upper.symbol }
  if lower.tone > upper.tone { return lower.symbol }
  upper.symbol else lower.symbol
}

// Returns one character for two pixels. It keeps the edge between a light one and a dark one, and
// otherwise averages them, rounding away from the middle tone.
fn shading(upper: Tone, lower: Tone) -> Str {
  // Sharing a character never costs a pixel its look, whatever the other one is: a light one looks
  // solid and a dark one looks empty. The fairness check counts on this.
  claim if upper >= 3 { result is "█" | "▓" | "▀" } else if upper <= 1 { result is " " | "░" | "▄" }
  claim if lower >= 3 { result is "█" | "▓" | "▄" } else if lower <= 1 { result is " " | "░" | "▀" }

  if upper >= 3 and lower <= 1 { return "▀" }
  if lower >= 3 and upper <= 1 { return "▄" }
  [" ", "░", "░", "░", "▒", "▓", "▓", "█", "█"][upper + lower]
}

// Draws a bar in each of the area's columns, given its height in eighths of a row.
pub fn bars(edit frame: Frame, area: Area, ink: Ink, height_at: fn(Int) -> Int) {
  for x in 0..area.columns {
    height = height_at(x)
    for row in 0..area.rows {
      glyph = eighths[(height - 8 * row).clamp(0, 8)]
      text(edit frame, area.left + x, area.bottom() - 1 - row, glyph, ink)
    }
  }
}

const eighths = [" ", "▁", "▂", "▃", "▄", "▅", "▆", "▇", "█"]

// Returns a bar that runs to the right, given its length in eighths of a column.
pub fn horizontal_bar(length: Size) -> Text {
  "█".repeat(length / 8) + horizontal_eighths[length % 8]
}

const horizontal_eighths = ["", "▏", "▎", "▍", "▌", "▋", "▊", "▉"]

test horizontal_bar {
  0  => ""
  1  => "▏"
  8  => "█"
  20 => "██▌"
}

test shading {
  0, 0 => " "
  0, 1 => "░"
  1, 2 => "░"
  2, 2 => "▒"
  2, 3 => "▓"
  1, 3 => "▄"
  4, 0 => "▀"
  1, 4 => "▄"
  4, 4 => "█"
}

test "bars stand on the bottom row" {
  var frame = Frame.new((3, 2))
  bars(edit frame, Area { left: 0, top: 0, columns: 3, rows: 2 }, normal, x => 1 + 6 * x)
  expect frame.text().lines() == ["  ▅", "▁▇█"]
}
