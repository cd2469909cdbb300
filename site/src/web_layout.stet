// The web's layout, in which each cluster sits at a round table of its own.
import ./clusters { Cluster }
import ./packing { Bond, Canvas, Disc, fit, pack, settle }
import ./point { Point, full_turn, middle_of, polar, sunflower }
import ./web { Guest, Web }

// The distance between neighbors, and from the outermost of them to the table's edge.
pub const elbow_room = 62.0
pub const table_margin = 38.0

// Where each guest is drawn. `scale` is how much the whole picture was enlarged to fill the canvas.
pub data Layout { places: List<Point>, scale: F64 }

// If the guests were seated `before`, each table starts from where its guests were then, so that
// the eye can follow the change.
pub fn lay_out_web(
  web: Web,
  clusters: [Cluster],
  canvas: Canvas,
  before: Layout? = none,
) -> Layout {
  bonds = bonds_between(clusters, web)
  var discs = clusters.map(cluster => Disc {
    center: Point {},
    radius: table_radius(cluster.members.size),
    fate: cluster.fate,
  })

  if before is some(earlier) {
    for table, cluster in clusters {
      middle = middle_of(cluster.members.map(guest => earlier.places[guest]))
      discs[table].center = middle.minus(canvas.middle()).times(1.0 / earlier.scale)
    }

    settle(edit discs, bonds, canvas)
  } else {
    discs = pack(discs, bonds, canvas)
  }

  var places = List.filled(web.size(), Point {})
  for table, cluster in clusters {
    for position, offset in first_seats(cluster.members, before) {
      places[cluster.members[position]] = discs[table].center.plus(offset)
    }
  }

  for _ in 0..6 {
    for cluster in clusters { swap_toward_friends(edit places, cluster.members, web) }
  }

  fitting = fit(discs, canvas)
  Layout { places: places.map(place => fitting.apply(place)), scale: fitting.scale }
}

const most_in_one_ring = 10

// The guests whose names are best put above them, clear of the links across their table.
pub fn Layout.far_side_of(self, cluster: Cluster) -> List<Guest> {
  if cluster.members.size > most_in_one_ring { return [] }
  middle = middle_of(cluster.members.map(guest => @places[guest]))
  cluster.members.filter(guest => @places[guest].y < middle.y - 15.0 * @scale)
}

// The seats' positions from the middle of their table.
fn seats(count: Size) -> List<Point> {
  if count == 1 { return [Point {}] }
  if count > most_in_one_ring {
    return List.filled_by(count, seat => sunflower(seat, elbow_room))
  }

  step = full_turn / F64(count)
  radius = elbow_room / 2.0 / (step / 2.0).sin()
  List.filled_by(count, seat => polar(radius, F64(seat) * step - 1.3))
}

// Each guest takes the free seat that's most like the one they had before.
fn first_seats(members: [Guest], before: Layout?) -> List<Point> {
  var free = seats(members.size), taken = List<Point>()
  earlier = before else return free
  middle = middle_of(members.map(guest => earlier.places[guest]))
  for guest in members {
    wanted = earlier.places[guest].minus(middle).times(1.0 / earlier.scale)
    free.sort_by(seat => seat.distance_to(wanted))
    taken.push(free.remove(0))
  }

  taken
}

fn table_radius(count: Size) -> F64 { disc_round(seats(count), 1.0).radius }

// The table that's drawn round guests who are at these places.
pub fn disc_round(places: [Point], scale: F64) -> Disc {
  center = middle_of(places)
  reach = places.map(place => place.distance_to(center)).max() else never
  Disc { center, radius: reach + table_margin * scale }
}

fn bonds_between(clusters: [Cluster], web: Web) -> List<Bond> {
  var table_of = List<Size>.filled(web.size(), 0)
  for table, cluster in clusters {
    for guest in cluster.members { table_of[guest] = table }
  }

  var seen = Set<Bond>(), bonds = List<Bond>()
  for link in web.links() {
    (a, b) = (table_of[link.a], table_of[link.b])
    if a != b and seen.add((min(a, b), max(a, b))) { bonds.push((a, b)) }
  }

  bonds
}

// Two guests change seats if that brings them nearer their friends, so whoever has friends at
// another table ends up on that side.
fn swap_toward_friends(edit places: List<Point>, members: [Guest], web: Web) {
  for position, a in members {
    for b in members[..position] {
      before = strain(places, a, web) + strain(places, b, web)
      places.swap(a, b)
      if strain(places, a, web) + strain(places, b, web) > before - 0.01 { places.swap(a, b) }
    }
  }
}

fn strain(places: [Point], guest: Guest, web: Web) -> F64 {
  web.friends[guest].sum(friend => places[guest].distance_to(places[friend]))
}
