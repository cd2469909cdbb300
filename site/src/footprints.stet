// The room that a guest's dot and name take up in the web, and where the guests of one circle can
// stand so that no two of those meet.
import ./labels { Label, line_height, stacked, width_of }
import ./point { Point, full_turn, golden_angle, middle_of, polar, sunflower }

pub data Patch { center: Point, half_width: F64, half_height: F64 }

pub fn Patch.overlaps(self, other: Patch) -> Bool {
  (@center.x - other.center.x).abs() < @half_width + other.half_width
    and (@center.y - other.center.y).abs() < @half_height + other.half_height
}

pub fn Patch.corners(self) -> [Point; 4] {
  (left, right) = (@center.x - @half_width, @center.x + @half_width)
  (top, bottom) = (@center.y - @half_height, @center.y + @half_height)
  [
    Point { x: left, y: top },
    Point { x: right, y: top },
    Point { x: left, y: bottom },
    Point { x: right, y: bottom },
  ]
}

pub data Footprint {
  dot_radius: F64,
  name_width: F64,
  name_height: F64,
  is_name_above: Bool = false,
}

pub fn Footprint.new(name: Str, friends: Size) -> Footprint {
  lines = stacked(name)
  Footprint {
    dot_radius: dot_radius(friends),
    name_width: (lines.map(line => width_of(line)).max() else never) + 4.0,
    name_height: line_height * F64(lines.size) + 2.0,
  }
}

pub fn dot_radius(friends: Size) -> F64 { min(4.0 + 1.7 * F64(friends).sqrt(), 10.0) }

// This leaves room for a ring round the dot.
fn Footprint.half_dot(self) -> F64 { @dot_radius + 3.0 }

fn Footprint.name_offset(self) -> Point {
  Point { y: (@half_dot() + @name_height / 2.0) * if @is_name_above { -1.0 } else { 1.0 } }
}

pub fn Footprint.label(self) -> Label { Label { offset: @name_offset(), anchor: :middle } }

pub fn Footprint.height(self) -> F64 { 2.0 * @half_dot() + @name_height }

pub fn Footprint.width(self) -> F64 { max(2.0 * @half_dot(), @name_width) }

// The dot and the name of a guest who stands here.
pub fn Footprint.at(self, place: Point) -> [Patch; 2] {
  [
    Patch { center: place, half_width: @half_dot(), half_height: @half_dot() },
    Patch {
      center: place.plus(@name_offset()),
      half_width: @name_width / 2.0,
      half_height: @name_height / 2.0,
    },
  ]
}

pub fn Footprint.is_clear(self, place: Point, taken: [Patch]) -> Bool {
  [dot, name] = @at(place)
  not taken.any(patch => patch.overlaps(name) or patch.overlaps(dot))
}

// How far from the middle of its disc it reaches.
pub fn Footprint.reach(self, place: Point) -> F64 {
  var farthest = 0.0
  for patch in @at(place) {
    corner = Point {
      x: patch.center.x.abs() + patch.half_width,
      y: patch.center.y.abs() + patch.half_height,
    }

    farthest = max(farthest, corner.distance_to(Point {}))
  }

  farthest
}

// Each guest's place, from the middle of a disc that holds them all.
pub data Huddle { places: List<Point>, radius: F64 }

// The least distance between neighbors, and from the outermost of them to the disc's edge.
const elbow_room = 62.0
const disc_margin = 38.0

pub const most_in_one_ring = 10

// A ring, or a sunflower if there are many. Any of the guests could take any of its places.
pub fn spread_out(footprints: [Footprint]) -> Huddle {
  count = footprints.size
  largest = Point {
    x: footprints.map(it => it.width()).max() else never,
    y: footprints.map(it => it.height()).max() else never,
  }

  spacing = max(elbow_room, largest.distance_to(Point {}))
  step = full_turn / F64(count)
  places = List.filled_by(count, position => match count {
    1 => Point {}
    _ if count > most_in_one_ring => sunflower(position, spacing)
    else => polar(spacing / 2.0 / (step / 2.0).sin(), F64(position) * step - 1.3)
  })

  margin = max(disc_margin, footprints.map(it => it.reach(Point {})).max() else never)
  Huddle { places, radius: (places.map(it => it.distance_to(Point {})).max() else never) + margin }
}

// Each guest in turn stands as near the middle as they can, and toward the place that they `wanted`
// if that costs little.
pub fn close_up(footprints: [Footprint], wanted: [Point]) -> Huddle {
  var places = List.filled(footprints.size, Point {}), taken = List<Patch>()
  turns = List
    .filled_by(footprints.size, who => who)
    .sorted_by(who => wanted[who].distance_to(Point {}).to_int_clamped())

  // The work grows with the square of the number of guests, so a huge circle gets fewer tries.
  directions = (1500 / footprints.size).clamp(6, 24)
  for who in turns {
    footprint = footprints[who]
    choices = List.filled_by(
      directions,
      way => first_clear(
        footprint,
        full_turn * F64(way) / F64(directions) + F64(who) * golden_angle,
        taken,
      ),
    )
    places[who] = choices.min_by(
      place => footprint.reach(place) + 0.1 * place.distance_to(wanted[who])
    ) else never
    taken.extend(footprint.at(places[who]))
  }

  middle = middle_round(taken.flat_map(patch => patch.corners()))
  for edit place in places { place = place.minus(middle) }
  Huddle {
    places,
    radius: (turns.map(who => footprints[who].reach(places[who])).max() else never) + 1.0,
  }
}

// It skips the middle, which is full once many have been placed.
fn first_clear(footprint: Footprint, angle: F64, taken: [Patch]) -> Point {
  var distance = max(13.0 * F64(taken.size).sqrt() - 50.0, 0.0)
  heading = polar(1.0, angle)
  loop {
    [dot, name] = footprint.at(heading.times(distance))
    blocker =
      taken.last_where(patch => patch.overlaps(name) or patch.overlaps(dot)) else return dot.center
    distance += way_past(if blocker.overlaps(name) { name } else { dot }, blocker, heading) + 0.5
  }
}

// How far a patch has to go, with this heading, to be clear of one that it overlaps.
fn way_past(patch: Patch, blocker: Patch, heading: Point) -> F64 {
  ahead = blocker.center.minus(patch.center)
  across = patch.half_width + blocker.half_width + if heading.x < 0.0 { -ahead.x } else { ahead.x }
  down = patch.half_height + blocker.half_height + if heading.y < 0.0 { -ahead.y } else { ahead.y }
  min(across / heading.x.abs(), down / heading.y.abs())
}

// Near enough the middle of the smallest disc that holds these, by Bădoiu and Clarkson's method.
fn middle_round(points: [Point]) -> Point {
  var middle = middle_of(points)
  for round in 10..70 {
    middle =
      middle.toward(points.max_by(point => point.distance_to(middle)) else never, 1.0 / F64(round))
  }

  middle
}
