// Those who know nobody stand in rows along the bottom of the web, after a caption.
import ./clusters { Cluster }
import ./footprints { Footprint }
import ./packing { Canvas, buttons, margin }
import ./point { Point }
import ./web { Web }

pub fn knows_nobody(cluster: Cluster, web: Web) -> Bool {
  cluster.members is [only] and web.friends[only].is_empty()
}

// There's a place for each guest, and a caption unless there are none. Both are from the canvas's
// left edge and the top of the rows.
pub data Rows { caption: Point?, places: List<Point>, height: F64 }

const caption_width = 130.0
const row_gap = 8.0

pub fn rows_of(footprints: [Footprint], canvas: Canvas, scale: F64) -> Rows {
  if footprints.is_empty() { return Rows { caption: none, places: [], height: 0.0 } }
  right = canvas.width - buttons.width
  var rows: List<List<F64>> = [[caption_width * scale]]
  for width in footprints.map(it => (it.width() + row_gap) * scale) {
    if rows[rows.size - 1].sum() + width > right - margin { rows.push([]) }
    rows[rows.size - 1].push(width)
  }

  row_height = ((footprints.map(it => it.height()).max() else never) + row_gap) * scale
  var cells = List<Point>()
  for number, widths in rows {
    var x = min((canvas.width - widths.sum()) / 2.0, right - widths.sum())
    for width in widths {
      cells.push(Point { x: x + width / 2.0, y: row_height * F64(number) + 10.0 * scale })
      x += width
    }
  }

  Rows { caption: cells[0], places: cells[1..], height: row_height * F64(rows.size) }
}
