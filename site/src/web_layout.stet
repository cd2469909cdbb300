// The web's layout, in which each cluster has a disc of its own. Those who know nobody stand in
// rows along the bottom.
import ./clusters { Cluster }
import ./footprints { Footprint, Huddle, close_up, most_in_one_ring, spread_out }
import ./loners { knows_nobody, rows_of }
import ./packing { Bond, Canvas, Disc, pack }
import ./point { Point, middle_of, polar }
import ./web { Guest, Web }

// Where each guest is drawn. `scale` is how much the whole picture was enlarged to fill the canvas.
pub data Layout { places: List<Point>, scale: F64 }

// There's a disc for each cluster, and a footprint for each guest. In a crowded web, guests stand
// as close as their names allow. `caption` is where the rows along the bottom begin, if there are
// any.
pub data WebLayout {
  layout: Layout,
  discs: List<Disc>,
  footprints: List<Footprint>,
  is_crowded: Bool,
  caption: Point?,
}

// If the guests were laid out `before`, each disc starts from where its guests were then, so that
// the eye can follow the change.
pub fn lay_out_web(
  web: Web,
  names: [Text],
  clusters: [Cluster],
  canvas: Canvas,
  before: WebLayout? = none,
) -> WebLayout {
  var footprints =
    List.filled_by(web.size(), guest => Footprint(names[guest], web.friends[guest].size))
  linked = clusters.filter(cluster => not knows_nobody(cluster, web))
  loners = clusters.filter(cluster => knows_nobody(cluster, web)).map(it => it.members[0]).sorted()
  is_crowded = before?.is_crowded else needs_closing_up(linked, footprints, canvas)
  huddles = Map.of(linked, it => (it, huddle_of(it.members, footprints, is_crowded, before)))
  in_rows = loners.map(guest => footprints[guest])

  // The discs are packed and filled at full size, and only then fitted to the canvas.
  (discs, scale) = pack_discs(huddles, web, in_rows, canvas, before)
  var places = places_in(discs, huddles, web, footprints)
  for cluster, disc in discs {
    if is_crowded {
      ease_apart(edit places, cluster.members, footprints, disc)
    } else {
      raise_far_names(edit footprints, cluster.members, places, disc)
    }
  }

  rows = rows_of(in_rows, canvas, scale)
  above_rows = canvas.height - rows.height
  middle = Point { x: canvas.width / 2.0, y: above_rows / 2.0 }
  rows_start = Point { y: if linked.is_empty() { above_rows / 2.0 } else { above_rows } }
  for edit place in places { place = middle.plus(place.times(scale)) }
  for position, guest in loners { places[guest] = rows_start.plus(rows.places[position]) }

  layout = Layout { places, scale }
  drawn = clusters.map(cluster => match discs.get(cluster) {
    some(disc) => fitted(disc, middle, scale)
    none => disc_round(cluster.members[0], footprints, layout)
  })

  caption = rows.caption.map(place => rows_start.plus(place))
  WebLayout { layout, discs: drawn, footprints, is_crowded, caption }
}

// Returns each cluster's disc, and the scale at which they all fit above the rows.
fn pack_discs(
  huddles: Map<Cluster, Huddle>,
  web: Web,
  in_rows: [Footprint],
  canvas: Canvas,
  before: WebLayout?,
) -> (Map<Cluster, Disc>, F64) {
  clusters = huddles.keys()
  discs = clusters.map(cluster => Disc {
    center: before.map(earlier => former_center(cluster.members, earlier.layout, canvas))
      else Point {},
    radius: huddles[cluster].radius,
    fate: cluster.fate,
  })

  packing = pack(
    discs,
    if before is none { :scattered } else { :where_they_are },
    bonds_between(clusters, web),
    canvas,
    scale => canvas.height - rows_of(in_rows, canvas, scale).height,
  )

  var packed = Map<Cluster, Disc>()
  for number, disc in packing.discs { packed[clusters[number]] = disc }
  (packed, packing.scale)
}

// Where these guests were, from the middle of the canvas and at full size.
fn former_center(members: [Guest], earlier: Layout, canvas: Canvas) -> Point {
  middle = middle_of(members.map(guest => earlier.places[guest]))
  middle.minus(canvas.middle()).times(1.0 / earlier.scale)
}

fn places_in(
  discs: Map<Cluster, Disc>,
  huddles: Map<Cluster, Huddle>,
  web: Web,
  footprints: [Footprint],
) -> List<Point> {
  var places = List.filled(web.size(), Point {})
  for cluster, disc in discs {
    for position, place in huddles[cluster].places {
      places[cluster.members[position]] = disc.center.plus(place)
    }
  }

  for _ in 0..6 {
    for cluster, disc in discs {
      swap_toward_friends(edit places, cluster.members, web, footprints, disc)
    }
  }

  places
}

// On the far side of a ring, a name is best above its guest, clear of the links across it.
fn raise_far_names(
  edit footprints: List<Footprint>,
  members: [Guest],
  places: [Point],
  disc: Disc,
) {
  if members.size > most_in_one_ring { return }
  for guest in members {
    footprints[guest].is_name_above = places[guest].y < disc.center.y - 15.0
  }
}

fn fitted(disc: Disc, middle: Point, scale: F64) -> Disc {
  Disc { ..disc, center: middle.plus(disc.center.times(scale)), radius: disc.radius * scale }
}

// A loner's disc isn't drawn, but it tells which circles they're beside.
fn disc_round(loner: Guest, footprints: [Footprint], layout: Layout) -> Disc {
  Disc { center: layout.places[loner], radius: footprints[loner].width() / 2.0 * layout.scale }
}

// Rings are easier to read, but not once they'd make the names much smaller than their full size.
fn needs_closing_up(clusters: [Cluster], footprints: [Footprint], canvas: Canvas) -> Bool {
  widths = clusters.map(
    cluster => 2.0 * spread_out(cluster.members.map(guest => footprints[guest])).radius
  )
  widths.sum(width => width * width) > 0.6 * canvas.width * canvas.height
    or widths.any(width => width > 0.9 * min(canvas.width, canvas.height))
}

fn huddle_of(
  members: [Guest],
  footprints: [Footprint],
  is_crowded: Bool,
  before: WebLayout?,
) -> Huddle {
  own = members.map(guest => footprints[guest])
  var huddle = spread_out(own)

  // Each guest takes the free place that's most like the one they had before.
  if before is some(earlier) {
    var free = replace(edit huddle.places, [])
    middle = middle_of(members.map(guest => earlier.layout.places[guest]))
    for guest in members {
      wanted = earlier.layout.places[guest].minus(middle).times(1.0 / earlier.layout.scale)
      free.sort_by(place => place.distance_to(wanted))
      huddle.places.push(free.remove(0))
    }
  }

  if is_crowded { close_up(own, huddle.places) } else { huddle }
}

fn bonds_between(clusters: [Cluster], web: Web) -> List<Bond> {
  var disc_of = List<Size>.filled(web.size(), 0)
  for number, cluster in clusters {
    for guest in cluster.members { disc_of[guest] = number }
  }

  var seen = Set<Bond>(), bonds = List<Bond>()
  for link in web.links() {
    (a, b) = (disc_of[link.a], disc_of[link.b])
    if a != b and seen.add((min(a, b), max(a, b))) { bonds.push((a, b)) }
  }

  bonds
}

// Two guests change places if that brings them nearer their friends, and their names still fit. So
// whoever has friends in another disc ends up on that side.
fn swap_toward_friends(
  edit places: List<Point>,
  members: [Guest],
  web: Web,
  footprints: [Footprint],
  disc: Disc,
) {
  for position, a in members {
    for b in members[..position] {
      before = strain(places, a, web) + strain(places, b, web)
      places.swap(a, b)
      is_better = strain(places, a, web) + strain(places, b, web) < before - 0.01
      if not (is_better
          and [a, b].all(guest => has_room(guest, members, places, footprints, disc))) {
        places.swap(a, b)
      }
    }
  }
}

// Guests who were closed up step away from their neighbors, into whatever room their disc has left.
fn ease_apart(edit places: List<Point>, members: [Guest], footprints: [Footprint], disc: Disc) {
  for round in 0..min(600 / members.size, 24) {
    for guest in members {
      from = copy places[guest]
      var push = Point {}
      for other in members.filter(other => other != guest) {
        push =
          push.plus(from.minus(places[other]).times(1.0 / from.distance_to(places[other]).powi(5)))
      }

      // Stepping to one side and then the other lets a guest slide along whatever is in the way.
      places[guest] = from.plus(polar(3.0, push.y.atan2(push.x) + F64(round % 3 - 1)))
      if not has_room(guest, members, places, footprints, disc) { places[guest] = from }
    }
  }
}

fn has_room(
  guest: Guest,
  members: [Guest],
  places: [Point],
  footprints: [Footprint],
  disc: Disc,
) -> Bool {
  (own, place) = (footprints[guest], places[guest])
  own.reach(place.minus(disc.center)) <= disc.radius
    and members.all(
      other => other == guest or own.is_clear(place, footprints[other].at(places[other]))
    )
}

fn strain(places: [Point], guest: Guest, web: Web) -> F64 {
  web.friends[guest].sum(friend => places[guest].distance_to(places[friend]))
}

// A cluster's disc while its guests are on their way, and have got to these places.
pub fn WebLayout.disc_in_flight(self, number: Size, members: [Guest], reached: [Point]) -> Disc {
  (now, at_rest) = (
    spread_of(members.map(guest => reached[guest])),
    spread_of(members.map(guest => @layout.places[guest])),
  )
  disc = @discs[number]
  Disc {
    center: disc.center.plus(now.center.minus(at_rest.center)),
    radius: disc.radius + now.radius - at_rest.radius,
  }
}

fn spread_of(places: [Point]) -> Disc {
  center = middle_of(places)
  Disc { center, radius: places.map(place => place.distance_to(center)).max() else never }
}
