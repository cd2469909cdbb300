// The web's layout, in which each cluster has a disc of its own. Those who know nobody stand in
// rows along the bottom.
import ./clusters { Cluster }
import ./footprints { Footprint, Huddle, close_up, most_in_one_ring, spread_out }
import ./loners { knows_nobody, rows_of }
import ./packing { Bond, Canvas, Disc, pack, settle, squeeze }
import ./point { Point, middle_of, polar }
import ./web { Guest, Web }

// Where each guest is drawn. `scale` is how much the whole picture was enlarged to fill the canvas.
pub data Layout { places: List<Point>, scale: F64 }

// There's a disc for each cluster, and a footprint for each guest. In a crowded web, guests stand
// as close as their names allow. `caption` is where the rows along the bottom begin, if there are
// any.
pub data WebLayout {
  layout: Layout,
  discs: List<Disc>,
  footprints: List<Footprint>,
  is_crowded: Bool,
  caption: Point?,
}

// If the guests were laid out `before`, each disc starts from where its guests were then, so that
// the eye can follow the change.
pub fn lay_out_web(
  web: Web,
  names: [Text],
  clusters: [Cluster],
  canvas: Canvas,
  before: WebLayout? = none,
) -> WebLayout {
  var footprints =
    List.filled_by(web.size(), guest => Footprint(names[guest], web.friends[guest].size))
  linked = clusters.filter(cluster => not knows_nobody(cluster, web))
  loners = clusters.filter(cluster => knows_nobody(cluster, web)).map(it => it.members[0]).sorted()
  is_crowded = before?.is_crowded else needs_closing_up(linked, footprints, canvas)
  huddles = linked.map(cluster => huddle_of(cluster.members, footprints, is_crowded, before))

  bonds = bonds_between(linked, web)
  var discs = List.filled_by(linked.size, number => Disc {
    center: Point {},
    radius: huddles[number].radius,
    fate: linked[number].fate,
  })

  in_rows = loners.map(guest => footprints[guest])
  packing = if before is some(earlier) {
    for number, cluster in linked {
      middle = middle_of(cluster.members.map(guest => earlier.layout.places[guest]))
      discs[number].center = middle.minus(canvas.middle()).times(1.0 / earlier.layout.scale)
    }

    settle(edit discs, bonds, canvas)
    squeeze(discs, canvas, scale => canvas.height - rows_of(in_rows, canvas, scale).height)
  } else {
    pack(discs, bonds, canvas, scale => canvas.height - rows_of(in_rows, canvas, scale).height)
  }

  var places = places_in(packing.discs, linked, huddles, web, footprints)
  if is_crowded {
    for number, cluster in linked {
      ease_apart(edit places, cluster.members, footprints, packing.discs[number])
    }
  }

  // On the far side of a ring, a name is best above its guest, clear of the links across it.
  for number, cluster in linked {
    if is_crowded or cluster.members.size > most_in_one_ring { continue }
    for guest in cluster.members {
      footprints[guest].is_name_above = places[guest].y < packing.discs[number].center.y - 15.0
    }
  }

  (scale, rows) = (packing.scale, rows_of(in_rows, canvas, packing.scale))
  above_rows = canvas.height - rows.height
  middle = Point { x: canvas.width / 2.0, y: above_rows / 2.0 }
  for edit place in places { place = middle.plus(place.times(scale)) }
  rows_start = Point { y: if linked.is_empty() { above_rows / 2.0 } else { above_rows } }
  for position, guest in loners { places[guest] = rows_start.plus(rows.places[position]) }

  var drawn = List<Disc>(), number = 0
  for cluster in clusters {
    if knows_nobody(cluster, web) {
      guest = cluster.members[0]
      drawn.push(Disc { center: places[guest], radius: footprints[guest].width() / 2.0 * scale })
    } else {
      disc = packing.discs[number]
      drawn.push(Disc {
        ..disc,
        center: middle.plus(disc.center.times(scale)),
        radius: disc.radius * scale,
      })

      number += 1
    }
  }

  caption = rows.caption.map(place => rows_start.plus(place))
  WebLayout { layout: Layout { places, scale }, discs: drawn, footprints, is_crowded, caption }
}

fn places_in(
  discs: [Disc],
  clusters: [Cluster],
  huddles: [Huddle],
  web: Web,
  footprints: [Footprint],
) -> List<Point> {
  var places = List.filled(web.size(), Point {})
  for number, cluster in clusters {
    for position, guest in cluster.members {
      places[guest] = discs[number].center.plus(huddles[number].places[position])
    }
  }

  for _ in 0..6 {
    for number, cluster in clusters {
      swap_toward_friends(edit places, cluster.members, web, footprints, discs[number])
    }
  }

  places
}

// Rings are easier to read, but not once they'd make the names much smaller than their full size.
fn needs_closing_up(clusters: [Cluster], footprints: [Footprint], canvas: Canvas) -> Bool {
  widths = clusters.map(
    cluster => 2.0 * spread_out(cluster.members.map(guest => footprints[guest])).radius
  )
  widths.sum(width => width * width) > 0.6 * canvas.width * canvas.height
    or widths.any(width => width > 0.9 * min(canvas.width, canvas.height))
}

fn huddle_of(
  members: [Guest],
  footprints: [Footprint],
  is_crowded: Bool,
  before: WebLayout?,
) -> Huddle {
  own = members.map(guest => footprints[guest])
  var huddle = spread_out(own)

  // Each guest takes the free place that's most like the one they had before.
  if before is some(earlier) {
    var free = replace(edit huddle.places, [])
    middle = middle_of(members.map(guest => earlier.layout.places[guest]))
    for guest in members {
      wanted = earlier.layout.places[guest].minus(middle).times(1.0 / earlier.layout.scale)
      free.sort_by(place => place.distance_to(wanted))
      huddle.places.push(free.remove(0))
    }
  }

  if is_crowded { close_up(own, huddle.places) } else { huddle }
}

fn bonds_between(clusters: [Cluster], web: Web) -> List<Bond> {
  var disc_of = List<Size>.filled(web.size(), 0)
  for number, cluster in clusters {
    for guest in cluster.members { disc_of[guest] = number }
  }

  var seen = Set<Bond>(), bonds = List<Bond>()
  for link in web.links() {
    (a, b) = (disc_of[link.a], disc_of[link.b])
    if a != b and seen.add((min(a, b), max(a, b))) { bonds.push((a, b)) }
  }

  bonds
}

// Two guests change places if that brings them nearer their friends, and their names still fit. So
// whoever has friends in another disc ends up on that side.
fn swap_toward_friends(
  edit places: List<Point>,
  members: [Guest],
  web: Web,
  footprints: [Footprint],
  disc: Disc,
) {
  for position, a in members {
    for b in members[..position] {
      before = strain(places, a, web) + strain(places, b, web)
      places.swap(a, b)
      is_better = strain(places, a, web) + strain(places, b, web) < before - 0.01
      if not (is_better
          and [a, b].all(guest => has_room(guest, members, places, footprints, disc))) {
        places.swap(a, b)
      }
    }
  }
}

// Guests who were closed up step away from their neighbors, into whatever room their disc has left.
fn ease_apart(edit places: List<Point>, members: [Guest], footprints: [Footprint], disc: Disc) {
  for round in 0..min(600 / members.size, 24) {
    for guest in members {
      from = copy places[guest]
      var push = Point {}
      for other in members.filter(other => other != guest) {
        push =
          push.plus(from.minus(places[other]).times(1.0 / from.distance_to(places[other]).powi(5)))
      }

      // Stepping to one side and then the other lets a guest slide along whatever is in the way.
      places[guest] = from.plus(polar(3.0, push.y.atan2(push.x) + F64(round % 3 - 1)))
      if not has_room(guest, members, places, footprints, disc) { places[guest] = from }
    }
  }
}

fn has_room(
  guest: Guest,
  members: [Guest],
  places: [Point],
  footprints: [Footprint],
  disc: Disc,
) -> Bool {
  (own, place) = (footprints[guest], places[guest])
  own.reach(place.minus(disc.center)) <= disc.radius
    and members.all(
      other => other == guest or own.is_clear(place, footprints[other].at(places[other]))
    )
}

fn strain(places: [Point], guest: Guest, web: Web) -> F64 {
  web.friends[guest].sum(friend => places[guest].distance_to(places[friend]))
}

// A cluster's disc while its guests are on their way, and have got to these places.
pub fn WebLayout.disc_in_flight(self, number: Size, members: [Guest], reached: [Point]) -> Disc {
  (now, at_rest) = (
    spread_of(members.map(guest => reached[guest])),
    spread_of(members.map(guest => @layout.places[guest])),
  )
  disc = @discs[number]
  Disc {
    center: disc.center.plus(now.center.minus(at_rest.center)),
    radius: disc.radius + now.radius - at_rest.radius,
  }
}

fn spread_of(places: [Point]) -> Disc {
  center = middle_of(places)
  Disc { center, radius: places.map(place => place.distance_to(center)).max() else never }
}
