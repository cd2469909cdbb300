// The ring's layout, in which each cluster has an arc, and a guest who's lifted out is in the
// middle.
import ./clusters { Cluster }
import ./labels { Label }
import ./packing { Canvas }
import ./point { Point, full_turn, polar }
import ./web_layout { Layout }
import ./web { Guest }

pub data Ring { center: Point, radius: F64, title_radius: F64, angles: List<F64?>, scale: F64 }

const slot_width = 24.0
const title_room = 32.0

pub fn Ring.new(clusters: [Cluster], canvas: Canvas, name_room: F64) -> Ring {
  around = clusters.filter(cluster => cluster.fate is not :lifted)
  var slot_of = List<F64?>.filled(clusters.sum(cluster => cluster.members.size), none), slots = 0.0
  for position, cluster in around {
    for guest in cluster.members {
      slot_of[guest] = slots
      slots += 1.0
    }

    slots += gap(cluster, around[(position + 1) % around.size])
  }

  half = min(canvas.width, canvas.height) / 2.0
  border = name_room + title_room
  scale = min(half / (max(slots * slot_width / full_turn, 100.0) + border), 1.05)
  Ring {
    center: canvas.middle(),
    radius: half - border * scale,
    title_radius: half - title_room / 2.0 * scale,
    angles: slot_of.map(slot => slot.map(it => full_turn * (it / slots - 0.25))),
    scale,
  }
}

// The number of empty slots between two clusters.
fn gap(a: Cluster, b: Cluster) -> F64 {
  if a.fate != b.fate { return 4.0 }
  if a.members.size == 1 and b.members.size == 1 { 0.4 } else { 1.0 }
}

pub fn Ring.layout(self) -> Layout {
  places = @angles.map(angle => @center.plus(angle.map(it => polar(@radius, it)) else Point {}))
  Layout { places, scale: @scale }
}

// Names point outward, and those on the left are turned over so that they aren't upside down.
pub fn Ring.label(self, guest: Guest) -> Label {
  angle = @angles[guest] else return Label { offset: Point { y: 28.0 }, anchor: :middle }
  if angle.cos() > -0.01 {
    Label { offset: Point { x: 19.0 }, anchor: :start, degrees: angle.to_degrees() }
  } else {
    Label { offset: Point { x: -19.0 }, anchor: :end, degrees: angle.to_degrees() - 180.0 }
  }
}

// The bend that bows a link toward the middle. It's limited, or neighbors would be joined by
// spikes.
pub fn Ring.bend(self, from: Point, to: Point) -> F64 {
  sideways = to.minus(from).quarter_turn()
  inward = @center.minus(from.toward(to, 0.5))
  length = max(from.distance_to(to), 1.0)
  (0.8 * (inward.x * sideways.x + inward.y * sideways.y) / (length * length)).clamp(-0.85, 0.85)
}
