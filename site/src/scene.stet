// Where the guests are drawn, and how they get there.
import ./clusters { clusters_of }
import ./curves { Curve, bend_around }
import ./findings
import ./packing { Canvas }
import ./point { Point, full_turn, middle_of, sunflower }
import ./tables { seat_at_tables }
import ./web { Guest, Link }

pub var canvas = canvas_for(Window.size().0)

// A phone gets a smaller, upright canvas, so that the names stay large enough to read.
fn canvas_for(window_width: Int) -> Canvas {
  if window_width < 640 {
    Canvas { width: 480.0, height: 680.0 }
  } else {
    Canvas { width: 1040.0, height: 680.0 }
  }
}

task follow_window {
  loop {
    await Window.wait_for(["resize"])
    @canvas = canvas_for(Window.size().0)
  }
}

live usual_clusters = clusters_of(findings.shown_circles, none)
live usual_seating = seat_at_tables(findings.found.web, @usual_clusters, @canvas)

pub live seating = if findings.shown_clusters == @usual_clusters {
  @usual_seating
} else {
  seat_at_tables(findings.found.web, findings.shown_clusters, @canvas, before: @usual_seating)
}

// Names go above the guests on a table's far side, where there are fewer links to cross.
pub live named_above = Set.of(findings.shown_clusters.flat_map(cluster => {
  middle = middle_of(cluster.members.map(guest => @seating.places[guest]))
  cluster.members.filter(
    guest => cluster.members.size <= tables.most_in_one_ring
      and @seating.places[guest].y < middle.y - 30.0 * @seating.scale
  )
}))

live bends = {
  seats = @seating.places
  crossing = findings.found.web.links()
    .filter(link => not findings.shown_circles.holds(link) or link.touches(findings.lifted))
  Map.of(
    crossing,
    link => (link, bend_around(seats, seats[link.a], seats[link.b], 20.0 * @seating.scale)),
  )
}

pub fn curve_between(a: Guest, b: Guest) -> Curve {
  if a > b { return curve_between(b, a).reversed() }
  Curve { from: @places[a], to: @places[b], bend: @bends.get(Link { a, b }) else 0.0 }
}

// Where each guest has got to, on the way to their place in the seating.
var reached = Map<Text, Point>()

// Newcomers start out scattered across the middle of the canvas.
pub live places = {
  names = findings.found.names
  spacing = 0.7 * min(@canvas.width, @canvas.height) / F64(names.size).sqrt()
  List.filled_by(
    names.size,
    guest => @reached.get(names[guest]) else @canvas.middle().plus(sunflower(guest, spacing)),
  )
}

const flight_ms = 1000.0

task fly {
  restart on @seating, findings.found.names

  starts = copy @places
  if not Window.matches_media("(prefers-reduced-motion: reduce)") {
    began = await Window.next_frame()
    loop {
      progress = (await Window.next_frame() - began) / flight_ms
      if progress >= 1.0 { break }
      move_guests(starts, progress)
    }
  }

  move_guests(starts, 1.0)
}

fn move_guests(starts: [Point], progress: F64) {
  var moved = Map<Text, Point>()
  for guest, name in findings.found.names {
    moved[name] = swirl(starts[guest], @seating.places[guest], progress)
  }

  @reached = moved
}

// Everyone swings out to the same side of the straight line, so that the crowd seems to turn.
fn swirl(from: Point, to: Point, progress: F64) -> Point {
  eased = 1.0 - (1.0 - progress).powi(3)
  swing = to.minus(from).quarter_turn().times(0.3 * (eased * full_turn / 2.0).sin())
  from.toward(to, eased).plus(swing)
}
