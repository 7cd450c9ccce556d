// Draws the light table, on which the pick and a rival are compared.
import extra/tui { Frame }
import ./beam { Direction }
import ./items { Item }
import ./layout { Layout }
import ./lineup_view
import ./paint { Area, Ink }
import ./picture { Picture }
import ./ratings
import ./scanner_view

// The picture goes from black through blue to white, so this gray can't be taken for one of its
// shades.
const shared_ink = Ink(245, 4, '#')
const highlight = Ink(208, 4)

// All that the table is told. The lineup, the scanner and the header already show each part of it.
pub data LightTable {
  lineup: List<Item>,
  pick: Size,
  rival: Size,
  picture: Picture?,  // There's none before the first scan.
  scanned: List<Direction>,
  jam: Direction? = none,
  beam: Direction,
}

// The ratings are listed in two columns.
const ratings_per_column = beam.direction_count / 2

// The rows that don't grow with the zoom: the labels, their legend, a gap, the ratings' heading and
// legend, and the table's own keys.
const text_rows = 6

pub fn draw(edit frame: Frame, layout: Layout, light_table: LightTable) {
  (room, height) = (layout.beside, layout.zoom.rows(items.side))
  ratings_rows = ratings_per_column * (layout.zoom.half_pixels / 2)
  spare_rows = room.rows - height - ratings_rows - text_rows
  pair = Area { ..room, top: room.top + spare_rows / 2, rows: height + 1 }
  draw_pair(edit frame, layout, pair, light_table)
  draw_legends(edit frame, layout, pair.bottom(), light_table.picture is not none)

  list = Area { ..room, top: pair.bottom() + 3, rows: ratings_rows }
  paint.centered(edit frame, room, list.top - 1, "How well each direction parts them")
  draw_ratings(edit frame, list, light_table)
  marks = if light_table.jam is none { "> beam  * scanned" } else { "> beam  * scanned  ! jammed" }
  paint.centered(edit frame, room, list.bottom(), marks, paint.muted)
  paint.centered(
    edit frame,
    room,
    list.bottom() + 1,
    "Tab next rival  x strike out rival",
    paint.muted,
  )
}

fn draw_pair(edit frame: Frame, layout: Layout, area: Area, light_table: LightTable) {
  LightTable { lineup, pick, rival, picture, scanned: _, jam: _, beam: _ } = light_table
  for side, (at, other) in [(pick, rival), (rival, pick)] {
    slot = Area { ..area, left: area.left + side * (area.columns / 2), columns: area.columns / 2 }
    (item, is_pick) = (lineup[at], at == pick)
    caption = lineup_view.caption(at, item, if is_pick { :picked } else { :standing })
    caption_ink = if is_pick { paint.accent } else { paint.normal }
    lineup_view.draw_slot(edit frame, layout, slot, caption, caption_ink, (x, y) => {
      (column, row) = (layout.zoom.cell(x), layout.zoom.cell(y))
      if not item.covers(column, row) { return paint.backdrop }
      if not lineup[other].covers(column, row) { return unshared_ink(column, row, picture) }

      // Without colors, a shared pixel gives way to an unshared one in the same character.
      beside = layout.zoom.cell(if y % 2 == 0 { y + 1 } else { y - 1 })
      is_beside_unshared = item.covers(column, beside) and not lineup[other].covers(column, beside)
      if is_beside_unshared and not layout.has_colors {
        unshared_ink(column, beside, picture)
      } else {
        shared_ink
      }
    })
  }
}

fn unshared_ink(column: Int, row: Int, picture: Picture?) -> Ink {
  shown = picture else return highlight
  shade = shown[items.cell_in_crate(column, row)]
  scanner_view.shades[shade]
}

const gap_between_legends = 3

// This bright blue stands for all of the picture's shades.
const sample_shade = 8

fn draw_legends(edit frame: Frame, layout: Layout, row: Int, has_picture: Bool) {
  (shared, unshared) = ("in both", if has_picture { "one only, as pictured" } else { "one only" })
  unshared_offset = paint.legend_width(shared) + gap_between_legends
  width = unshared_offset + paint.legend_width(unshared)
  left = layout.beside.left + (layout.beside.columns - width) / 2
  paint.legend(edit frame, left, row, layout.has_colors, shared_ink, shared)

  ink = if has_picture { scanner_view.shades[sample_shade] } else { highlight }
  paint.legend(edit frame, left + unshared_offset, row, layout.has_colors, ink, unshared)
}

fn draw_ratings(edit frame: Frame, area: Area, light_table: LightTable) {
  (pick, rival) = (light_table.lineup[light_table.pick], light_table.lineup[light_table.rival])
  (width, height) = (area.columns / 2, area.rows / ratings_per_column)
  for direction in 0..beam.direction_count {
    rating = ratings.rate(pick, rival, direction)
    (is_beam, is_scanned) = (direction == light_table.beam, light_table.scanned.has(direction))

    // The jammed direction is never scanned, so those two marks share a column.
    state = if direction == light_table.jam { "!" } else if is_scanned { "*" } else { " " }
    marks = (if is_beam { ">" } else { " " }) + state
    label = " {marks}" + "{beam.degrees(direction)}°".pad_start(4) + "{rating}% ".pad_start(6)

    // The bar is rounded up, so that only a blind direction has none.
    bar = paint.horizontal_bar((rating * 8 * (width - tui.display_width(label))).ceil_div(100))
    left = area.left + direction / ratings_per_column * width
    row = area.top + direction % ratings_per_column * height + height / 2
    ink = if is_beam { paint.accent } else if is_scanned { paint.muted } else { paint.normal }
    paint.text(edit frame, left, row, label + bar, ink)
  }
}
