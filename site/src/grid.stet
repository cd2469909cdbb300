// The grid's layout, in which each guest has a row and a column. They're in order of cluster, so
// the circles show as blocks down the diagonal.
import ./clusters { Cluster }
import ./packing { Canvas }
import ./point { Point }
import ./web_layout { Layout }
import ./web { Guest }

// `corner` is the top left of the squares, and `square` is the width of each.
pub data Grid { order: List<Guest>, row_of: List<Size>, corner: Point, square: F64, scale: F64 }

const row_height = 17.0
const margin = 8.0
const title_room = 150.0

pub fn Grid.new(clusters: [Cluster], canvas: Canvas, name_room: F64) -> Grid {
  order = clusters.flat_map(cluster => cluster.members)
  var row_of = List<Size>.filled(order.size, 0)
  for row, guest in order { row_of[guest] = row }

  side = name_room + row_height * F64(order.size)
  scale = min((min(canvas.width, canvas.height) - 2.0 * margin) / side, 1.8)
  inset = (name_room - side / 2.0) * scale

  // On a wide canvas, the circles' titles on the right balance the names on the left.
  across = if canvas.is_wide() { inset - title_room / 2.0 } else { inset }
  corner = canvas.middle().plus(Point { x: across, y: inset })
  Grid { order, row_of, corner, square: row_height * scale, scale }
}

pub fn Grid.width_of(self, guests: Size) -> F64 { @square * F64(guests) }

// The top left of the square in one guest's row and another's column.
pub fn Grid.corner_of(self, row: Guest, column: Guest) -> Point {
  @corner.plus(Point { x: @width_of(@row_of[column]), y: @width_of(@row_of[row]) })
}

pub fn Grid.middle_of(self, row: Guest, column: Guest) -> Point {
  @corner_of(row, column).plus(Point { x: @square / 2.0, y: @square / 2.0 })
}

// The guest whose row or column is this share of the way across the grid.
pub fn Grid.guest_at(self, share: F64) -> Guest? {
  @order.get(try (share * F64(@order.size)).floor().to_int())
}

// The guests stand at the start of their rows.
pub fn Grid.layout(self) -> Layout {
  left = @corner.x - 11.0 * @scale
  Layout {
    places: List.filled_by(@order.size, guest => Point { x: left, y: @middle_of(guest, guest).y }),
    scale: @scale,
  }
}

// A step of a chain leaves the diagonal, turns at the friendship's square, and comes back to it.
pub fn Grid.step_svg(self, from: Guest, to: Guest) -> Text {
  "M{@middle_of(from, from).svg()} L{@middle_of(from, to).svg()} L{@middle_of(to, to).svg()}"
}

test "a step of a chain turns at its friendship's square" {
  grid = Grid { order: [2, 0, 1], row_of: [1, 2, 0], corner: Point {}, square: 10.0, scale: 1.0 }
  expect grid.step_svg(2, 1) == "M5.0 5.0 L25.0 5.0 L25.0 25.0"
}
