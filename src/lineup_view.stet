// Draws the candidates' silhouettes, two to a row, at the same scale as the picture.
import extra/tui { Frame }
import ./items { Item }
import ./layout { Layout }
import ./paint { Area, Ink }

const silhouette = Ink(250, 4)

pub fn draw(edit frame: Frame, layout: Layout, lineup: [Item], choice: Size?) {
  (zoom, room) = (layout.zoom, layout.beside)
  (width, height) = (zoom.pixels(items.side), zoom.rows(items.side))
  for at, item in lineup {
    // A slot has a silhouette in its middle, and a label below that. A spare row goes between the
    // slots, so that a label isn't taken for the next silhouette's.
    slot_rows = room.rows / lineup.size.ceil_div(2)
    slot = Area {
      left: room.left + at % 2 * (room.columns / 2),
      top: if at < 2 { room.top } else { room.bottom() - slot_rows },
      columns: room.columns / 2,
      rows: slot_rows,
    }

    area = Area {
      left: slot.left + (slot.columns - width) / 2,
      top: slot.top + (slot.rows - height - 1) / 2,
      columns: width,
      rows: height,
    }

    is_chosen = choice == at
    ink = if is_chosen { paint.accent } else { silhouette }
    paint.pixels(edit frame, area, layout.has_colors, (x, y) => {
      if item.covers(zoom.cell(x), zoom.cell(y)) { ink } else { paint.backdrop }
    })

    label = "[{at + 1}] {item.name()}"
    paint.centered(
      edit frame,
      slot,
      area.bottom(),
      if is_chosen { "> {label} <" } else { label },
      ink,
    )
  }
}
