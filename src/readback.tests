// Reads a screen as a player does. It finds things by looking, and doesn't ask the layout.
import extra/tui { Frame, Style }
import ./picture { Picture }
import ./scanner_view

pub data Screen { glyphs: List<List<Char>>, styles: List<List<Style>> }

pub fn read(frame: Frame) -> Screen {
  rows = frame.runs()
  Screen {
    glyphs: rows.map(row => row.flat_map(run => run.text.char_list())),
    styles: rows.map(row => row.flat_map(run => run.text.char_list().map(_ => run.style))),
  }
}

// Returns a screen's lines with one space between words, and none at the ends.
pub fn squeezed_lines(text: Str) -> List<Text> {
  text.lines().map(line => line.words().list().join(" "))
}

pub fn Screen.columns(self) -> Int { @glyphs[0].size }

// Returns a pixel's color, or none where there's text. A row of the terminal has two of pixels.
pub fn Screen.pixel(self, x: Int, y: Int) -> u8? {
  (glyph, style) = (@glyphs[y / 2][x], @styles[y / 2][x])
  if glyph is not ' ' | '▀' { return none }
  color = if glyph == '▀' and y % 2 == 0 { style.color } else { style.background }
  if color is :numbered(number) { number } else { none }
}

// Returns the column and row where this text starts.
pub fn Screen.find(self, text: Str) -> (Int, Int)? {
  wanted = text.char_list()
  for row, line in @glyphs {
    for column in 0..=line.size - wanted.size {
      if line[column..column + wanted.size] == wanted { return (column, row) }
    }
  }

  none
}

// Looks for a square of pixels that stands right on the label, and is centered on it to within a
// column. `is_expected` gets each pixel's column and row in the square, and its color. Returns the
// square's top left pixel.
pub fn Screen.find_over(
  self,
  label: Str,
  side: Int,
  is_expected: fn(Int, Int, u8?) -> Bool,
) -> (Int, Int)? {
  (column, row) = try @find(label)
  (centered, top) = (column + (label.size - side) / 2, 2 * (row - side.ceil_div(2)))
  for left in centered - 1..=min(centered + 1, @columns() - side) {
    var is_match = true
    for y in 0..side {
      for x in 0..side {
        is_match = is_match and is_expected(x, y, @pixel(left + x, top + y))
      }
    }

    if is_match { return (left, top) }
  }

  none
}

// Returns the numbers of the pick and the rival, if the light table is showing. It's known by its
// legend, which has the two labels above it.
pub fn Screen.compared(self) -> (Int, Int)? {
  (_, row) = try @find("in both")
  (labels, middle) = (@glyphs[row - 1], @columns() / 2)
  numbered = List.filled_by(@columns() - middle, x => middle + x).filter(x => labels[x] == '[')
  [pick, rival] = numbered else panic("the table has two labels")
  expect labels[pick - 2] == '>' and labels[rival - 2] == ' '
  (Int(labels[pick + 1]) - '0', Int(labels[rival + 1]) - '0')
}

// A line of the light table's ratings. The bar's length is in eighths of a column.
pub data Rating { percent: Int, bar: Int, is_beam: Bool, is_scanned: Bool, is_jammed: Bool }

// Returns the rating that's listed for each direction, from 0° up.
pub fn Screen.ratings(self) -> List<Rating> {
  (_, heading_row) = @find("How well each direction") else panic("there are no ratings")
  right_half = Screen {
    glyphs: @glyphs[heading_row..].map(line => copy line[line.size / 2..] + [' ']),
    styles: [],
  }

  List.filled_by(12, direction => {
    angle = "{15 * direction}° ".pad_start(5)
    (column, row) = right_half.find(angle) else panic("{angle} isn't listed")
    line = right_half.glyphs[row]
    number = line[column + 5..column + 9]
      .map(glyph => "{glyph}")
      .join("")
      .trim()
      .strip_suffix("%")
      ?.to_int()
    var bar = 0
    for glyph in line[column + 10..] { bar += 1 + ("▏▎▍▌▋▊▉█".char_list().find(glyph) else break) }

    Rating {
      percent: number else panic("{angle} has no percentage"),
      bar,
      is_beam: line[column - 2] == '>',
      is_scanned: line[column - 1] == '*',
      is_jammed: line[column - 1] == '!',
    }
  })
}

// The picture is in the left half of the screen, and the opened crate is in the right.
pub type Half = left | right

// The inside of a crate, in pixels.
pub data Square { left: Int, top: Int, side: Int }

// Returns the cell at this pixel, counted from the crate's top left.
pub fn Square.cell(self, x: Int, y: Int) -> Int { y * 28 / @side * 28 + x * 28 / @side }

const wall_color = 94
const mark_color = 215

fn is_wall(color: u8?) -> Bool { color == wall_color or color == mark_color }

// Finds a crate by its wall.
pub fn Screen.find_crate(self, half: Half) -> Square {
  middle = @columns() / 2
  (first, end) = if half is :left { (0, middle) } else { (middle, @columns()) }
  var left = end, right = 0, top = 2 * @glyphs.size, bottom = 0
  for y in 0..2 * @glyphs.size {
    for x in first..end {
      if @pixel(x, y) != wall_color { continue }
      (left, right, top, bottom) = (min(left, x), max(right, x), min(top, y), max(bottom, y))
    }
  }

  expect left < right and right - left == bottom - top
  var thickness = 0
  while is_wall(@pixel(left + thickness, top + thickness)) { thickness += 1 }

  Square { left: left + thickness, top: top + thickness, side: right - left + 1 - 2 * thickness }
}

// Returns the different values that each of the crate's cells has among its pixels.
fn Square.values_by_cell<T: Equal + Copy>(self, value_at: fn(Int, Int) -> T) -> List<List<T>> {
  var seen = List.filled(784, List<T>())
  for y in 0..@side {
    for x in 0..@side { seen[@cell(x, y)].push_unique(value_at(@left + x, @top + y)) }
  }

  seen
}

// Returns the color of each of a crate's cells, and expects all of a cell's pixels to have it.
pub fn Screen.cell_colors(self, half: Half) -> List<u8> {
  @find_crate(half).values_by_cell((x, y) => @pixel(x, y)).map(colors => {
    [some(color)] = colors else panic("a cell is missing, or isn't all one color")
    color
  })
}

pub fn Screen.shows_picture(self, expected: Picture) -> Bool {
  @cell_colors(:left) == expected.map(shade => scanner_view.shades[shade].color)
}

// Returns the height in eighths of the bar that stands on this row. It ends at the first character
// that isn't a full block.
pub fn Screen.bar_height(self, column: Int, bottom_row: Int) -> Int {
  eighths = " ▁▂▃▄▅▆▇█".char_list().find(@glyphs[bottom_row][column]) else panic("it isn't a bar")
  if eighths == 8 and @glyphs[bottom_row - 1][column] != '▀' {
    8 + @bar_height(column, bottom_row - 1)
  } else {
    eighths
  }
}

// The character for two pixels without colors or symbols, by the upper one's tone and then the
// lower one's.
pub const shadings = [" ░░▄▄", "░░░▄▄", "░░▒▓▓", "▀▀▓▓█", "▀▀▓██"]

pub type Look = solid | empty | unclear

// Returns how a pixel looks on a screen without colors.
fn Screen.look(self, x: Int, y: Int) -> Look {
  match @glyphs[y / 2][x] {
    '█' | '▓' => :solid
    ' ' | '░' => :empty
    '▀' => if y % 2 == 0 { :solid } else { :empty }
    '▄' => if y % 2 == 0 { :empty } else { :solid }
    else => :unclear
  }
}

// Returns how each of a crate's cells looks on a screen without colors. A cell whose pixels
// disagree is unclear.
pub fn Screen.looks(self, crate: Square) -> List<Look> {
  seen = crate.values_by_cell((x, y) => @look(x, y))
  seen.map(looks => if looks.size == 1 { looks[0] } else { Look.unclear })
}
