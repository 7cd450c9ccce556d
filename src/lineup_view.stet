// Draws the candidates' silhouettes, two to a row, at the same scale as the picture.
import extra/tui { Frame }
import ./items { Item }
import ./layout { Layout }
import ./paint { Area, Ink }

const silhouette = Ink(250, 4)
const dimmed = Ink(241, 2)

pub table Status | ink: Ink     | before_label: Str | after_label: Str {
  standing       | silhouette   | ""                | ""
  picked         | paint.accent | "> "              | " <"
  struck         | dimmed       | "x "              | ""
}

pub fn draw(edit frame: Frame, layout: Layout, lineup: [Item], pick: Size?, struck: Set<Size>) {
  (zoom, room) = (layout.zoom, layout.beside)
  for at, item in lineup {
    // A spare row goes between the slots, so that a label isn't taken for the next silhouette's.
    slot_rows = room.rows / lineup.size.ceil_div(2)
    slot = Area {
      left: room.left + at % 2 * (room.columns / 2),
      top: if at < 2 { room.top } else { room.bottom() - slot_rows },
      columns: room.columns / 2,
      rows: slot_rows,
    }

    status: Status = if pick == at { :picked } else if struck.has(at) { :struck } else { :standing }

    draw_slot(edit frame, layout, slot, caption(at, item, status), status.ink, (x, y) => {
      if item.covers(zoom.cell(x), zoom.cell(y)) { status.ink } else { paint.backdrop }
    })
  }
}

pub fn caption(at: Size, item: Item, status: Status) -> Text {
  "{status.before_label}[{at + 1}] {item.name()}{status.after_label}"
}

// Draws a silhouette in the middle of the slot, and a label below that. `ink_at` gets a pixel's
// column and row in the silhouette's square.
pub fn draw_slot(
  edit frame: Frame,
  layout: Layout,
  slot: Area,
  label: Str,
  label_ink: Ink,
  ink_at: fn(Int, Int) -> Ink,
) {
  (width, height) = (layout.zoom.pixels(items.side), layout.zoom.rows(items.side))
  area = Area {
    left: slot.left + (slot.columns - width) / 2,
    top: slot.top + (slot.rows - height - 1) / 2,
    columns: width,
    rows: height,
  }

  paint.pixels(edit frame, area, layout.has_colors, ink_at)
  paint.centered(edit frame, slot, area.bottom(), label, label_ink)
}
