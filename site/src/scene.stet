// Where the guests are drawn, in what colors, and how they get there.
import ./clusters { clusters_of }
import ./curves { Curve, bend_around }
import ./findings
import ./grid { Grid }
import ./hues { hues_for }
import ./labels { Label, room_for }
import ./packing { Canvas }
import ./point { Point, full_turn, sunflower }
import ./ring { Ring }
import ./web { Guest, Link }
import ./web_layout { Layout, lay_out_web }

pub type Shape = web | ring | grid

pub var shape = Shape.web

// The seating plan takes the picture's place while it's on show.
pub var shows_plan = false

pub fn fold_into(next: Shape) {
  @shape = next
  @shows_plan = false
}

pub fn show_plan() {
  findings.stop_replay()
  @shows_plan = true
}

pub var canvas = canvas_for(Window.size().0)

// A phone gets a smaller, upright canvas, so that the names stay large enough to read.
fn canvas_for(window_width: Int) -> Canvas {
  if window_width < 640 {
    Canvas { width: 480.0, height: 680.0 }
  } else {
    Canvas { width: 1040.0, height: 680.0 }
  }
}

task follow_window {
  loop {
    await Window.wait_for(["resize"])
    @canvas = canvas_for(Window.size().0)
  }
}

live usual_clusters = clusters_of(findings.best_circles, none)
live usual_layout = lay_out_web(findings.found.web, findings.found.names, @usual_clusters, @canvas)

pub live as_web = if findings.shown_clusters == @usual_clusters {
  @usual_layout
} else {
  lay_out_web(
    findings.found.web,
    findings.found.names,
    findings.shown_clusters,
    @canvas,
    before: @usual_layout,
  )
}

live usual_hues = hues_for(findings.best_circles.count(), @usual_clusters, @usual_layout)

live shown_hues = if findings.shown_clusters == @usual_clusters {
  @usual_hues
} else {
  hues_for(findings.shown_circles.count(), findings.shown_clusters, @as_web, usual: @usual_hues)
}

pub fn hue_of(circle: Size) -> Int { @shown_hues[circle] }

live name_room = room_for(findings.found.names)
pub live as_ring = Ring(findings.shown_clusters, @canvas, @name_room)
pub live as_grid = Grid(findings.shown_clusters, @canvas, @name_room)

pub live layout = match @shape {
  :web => @as_web.layout
  :ring => @as_ring.layout()
  :grid => @as_grid.layout()
}

pub fn label_for(guest: Guest) -> Label {
  match @shape {
    :web => @as_web.footprints[guest].label()
    :ring => @as_ring.label(guest)
    :grid => Label { offset: Point { x: -12.0 }, anchor: :end }
  }
}

// Links within a disc are straight, so these are just for those that leave one.
live bends = {
  Layout { places: at_rest, scale } = @as_web.layout
  leaving = findings.found.web.links()
    .filter(link => not findings.shown_circles.holds(link) or link.touches(findings.lifted))
  Map.of(
    leaving,
    link => (link, bend_around(at_rest, at_rest[link.a], at_rest[link.b], 20.0 * scale)),
  )
}

pub fn curve_between(a: Guest, b: Guest) -> Curve {
  if a > b { return curve_between(b, a).reversed() }
  (from, to) = (@places[a], @places[b])
  in_web = @bends.get(Link { a, b }) else 0.0
  Curve { from, to, bend: in_web + (@as_ring.bend(from, to) - in_web) * @roundness }
}

// This goes from 0 to 1 as the links take on the ring's curves.
var roundness = 0.0

// Where each guest has got to, on the way to their place in the layout.
var reached = Map<Text, Point>()

// Newcomers start out scattered across the middle of the canvas.
pub live places = {
  names = findings.found.names
  spacing = 0.7 * min(@canvas.width, @canvas.height) / F64(names.size).sqrt()
  List.filled_by(
    names.size,
    guest => @reached.get(names[guest]) else @canvas.middle().plus(sunflower(guest, spacing)),
  )
}

const flight_ms = 1000.0

data Start { places: List<Point>, roundness: F64 }

task fly {
  restart on @layout, findings.found.names

  start = Start { places: @places, roundness: @roundness }
  if not Window.matches_media("(prefers-reduced-motion: reduce)") {
    began = await Window.next_frame()
    loop {
      progress = (await Window.next_frame() - began) / flight_ms
      if progress >= 1.0 { break }
      move_guests(start, progress)
    }
  }

  move_guests(start, 1.0)
}

fn move_guests(start: Start, progress: F64) {
  eased = 1.0 - (1.0 - progress).powi(3)
  @roundness = start.roundness * (1.0 - eased) + if @shape is :ring { eased } else { 0.0 }

  var moved = Map<Text, Point>()
  for guest, name in findings.found.names {
    moved[name] = swirl(start.places[guest], @layout.places[guest], eased)
  }

  @reached = moved
}

// Everyone swings out to the same side of the straight line, so that the crowd seems to turn.
fn swirl(from: Point, to: Point, share: F64) -> Point {
  swing = to.minus(from).quarter_turn().times(0.3 * (share * full_turn / 2.0).sin())
  from.toward(to, share).plus(swing)
}
