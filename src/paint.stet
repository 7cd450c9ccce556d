// Draws text and pixels on a frame. A terminal's cell holds two pixels, one above the other.
import extra/tui { Frame, Style }

// One of the terminal's 256 numbered colors, which look the same whatever its theme is.
pub type Ink = u8

pub const backdrop: Ink = 233
pub const normal: Ink = 252
pub const muted: Ink = 245
pub const accent: Ink = 220

pub data Area { left: Int, top: Int, columns: Int, rows: Int }

pub fn Area.bottom(self) -> Int { @top + @rows }

fn style(ink: Ink, background: Ink = backdrop) -> Style {
  Style { color: :numbered(ink), background: :numbered(background) }
}

pub fn clear(edit frame: Frame) {
  blank = " ".repeat(frame.columns)
  for row in 0..frame.rows { frame.put(0, row, blank, style(normal)) }
}

pub fn text(edit frame: Frame, column: Int, row: Int, words: Str, ink: Ink = normal) {
  frame.put(column, row, words, style(ink))
}

// Writes one line in the middle of the area's columns.
pub fn centered(edit frame: Frame, area: Area, row: Int, words: Str, ink: Ink = normal) {
  text(edit frame, area.left + (area.columns - tui.display_width(words)) / 2, row, words, ink)
}

// Returns the largest area in the middle of `room` that has the shape of an image of this size.
pub fn fit(room: Area, width: Int, height: Int) -> Area {
  columns = min(room.columns, 2 * room.rows * width / height)
  rows = columns * height / width / 2
  Area {
    left: room.left + (room.columns - columns) / 2,
    top: room.top + (room.rows - rows) / 2,
    columns,
    rows,
  }
}

// Stretches an image over the area. Pixels are repeated and never blended, so a larger terminal
// shows the same shades as a small one.
pub fn image(edit frame: Frame, area: Area, width: Int, height: Int, ink_at: fn(Int, Int) -> Ink) {
  for row in 0..area.rows {
    upper_y = source_pixel(2 * row, 2 * area.rows, height)
    lower_y = source_pixel(2 * row + 1, 2 * area.rows, height)
    for column in 0..area.columns {
      x = source_pixel(column, area.columns, width)
      (upper, lower) = (ink_at(x, upper_y), ink_at(x, lower_y))
      glyph = if upper == lower { " " } else { "▀" }
      frame.put(area.left + column, area.top + row, glyph, style(upper, lower))
    }
  }
}

// Returns the image's pixel that's under the middle of the screen's pixel `at`.
fn source_pixel(at: Int, screen_size: Int, image_size: Int) -> Int {
  (2 * at + 1) * image_size / (2 * screen_size)
}

test "an image fits its room and keeps its shape" {
  room = Area { left: 0, top: 1, columns: 60, rows: 17 }
  expect fit(room, 40, 34) == Area { left: 10, top: 1, columns: 40, rows: 17 }
  expect fit(Area { ..room, rows: 41 }, 20, 20) == Area { left: 0, top: 6, columns: 60, rows: 30 }
}

test "stretching an image loses none of its pixels" (extra: u8) {
  shown = List.filled_by(40 + Int(extra), at => source_pixel(at, 40 + Int(extra), 40))
  expect shown.is_sorted() and Set.of(shown) == Set.of(List.filled_by(40, x => x))
}
