// Where everything goes on a screen of a given size.
import ./grid
import ./paint { Area }
import ./scan

pub const min_columns = 80
pub const min_rows = 24

// How large the crate's cells are drawn. It goes up in steps of half a pixel, which keeps parts
// that are two cells thick even.
pub data Zoom { half_pixels: Int } where half_pixels >= 2

pub fn Zoom.pixels(self, cells: Int) -> Int { (cells * @half_pixels).ceil_div(2) }

pub fn Zoom.rows(self, cells: Int) -> Int { @pixels(cells).ceil_div(2) }

// Returns the cell that a pixel shows. Cells are repeated and never blended, so a large terminal
// shows the same shades as a small one.
pub fn Zoom.cell(self, pixel: Int) -> Int { (2 * pixel).floor_div(@half_pixels) }

// The scanner is as wide as a profile, and leaves room above and below the crate for the lamp.
const scanner_height = grid.side + 6

pub data Layout {
  has_colors: Bool,  // Whether the terminal has at least 256.
  zoom: Zoom,
  screen: Area,
  scanner: Area,
  profile: Area,  // Its caption goes on the row below.
  beside: Area,   // This is to the right of those, and as tall as all three.
}

// Returns none if the screen is too small to show every cell of the picture.
pub fn of(columns: Int, rows: Int, has_colors: Bool = true) -> Layout? {
  if columns < min_columns or rows < min_rows { return none }

  // There's a header above the body, and a message and the keys below it.
  body_rows = rows - 3
  var zoom = Zoom { half_pixels: 2 }
  while fits(Zoom { half_pixels: zoom.half_pixels + 1 }, columns, body_rows) {
    zoom.half_pixels += 1
  }

  (width, scanner_rows) = (zoom.pixels(scan.ray_count), zoom.rows(scanner_height))
  profile_rows = min(body_rows - scanner_rows - 1, zoom.pixels(5))
  height = scanner_rows + profile_rows + 1
  gap = min((columns - 2 * width) / 3, width / 4)
  (left, top) = ((columns - 2 * width - gap) / 2, 1 + (body_rows - height) / 2)
  Layout {
    has_colors,
    zoom,
    screen: Area { left: 0, top: 0, columns, rows },
    scanner: Area { left, top, columns: width, rows: scanner_rows },
    profile: Area { left, top: top + scanner_rows, columns: width, rows: profile_rows },
    beside: Area { left: left + width + gap, top, columns: width, rows: height },
  }
}

fn fits(zoom: Zoom, columns: Int, body_rows: Int) -> Bool {
  2 * zoom.pixels(scan.ray_count) <= columns
    and zoom.rows(scanner_height) + zoom.pixels(3) + 1 <= body_rows
}

test "the panels are on the screen and apart, at any size" (wider: u8, taller: u8) {
  layout = of(80 + Int(wider), 24 + Int(taller)) else panic("it's large enough")
  expect layout.scanner.left >= 0 and layout.scanner.top >= 1 and layout.profile.rows >= 3
  expect layout.scanner.left + layout.scanner.columns <= layout.beside.left
  expect layout.beside.left + layout.beside.columns <= layout.screen.columns
  expect layout.profile.bottom() + 1 == layout.beside.bottom() <= layout.screen.rows - 2
}

test "a larger screen has a larger picture" {
  expect of(79, 24) is none and of(80, 23) is none
  expect of(80, 24)?.zoom.half_pixels == 2 and of(160, 44)?.zoom.half_pixels == 4
}

test "zooming loses none of the crate's cells" {
  zoom = Zoom { half_pixels: each(2..10) }
  var shown = List.filled_by(zoom.pixels(28), pixel => zoom.cell(pixel))
  shown.dedup()
  expect shown == List.filled_by(28, cell => cell)
}
