// The curves that links are drawn as.
import ./point { Point }

// `bend` is how far the curve's control point is to one side, as a share of the link's length.
pub data Curve { from: Point, to: Point, bend: F64 }

fn Curve.control(self) -> Point {
  @from.toward(@to, 0.5).plus(@to.minus(@from).quarter_turn().times(@bend))
}

pub fn Curve.at(self, share: F64) -> Point {
  control = @control()
  @from.toward(control, share).toward(control.toward(@to, share), share)
}

pub fn Curve.reversed(self) -> Curve { Curve { from: @to, to: @from, bend: -@bend } }

pub fn Curve.svg(self) -> Text { "M{@from.svg()} Q{@control().svg()} {@to.svg()}" }

const gentlest_first = [0.08, -0.08, 0.18, -0.18, 0.3, -0.3, 0.45, -0.45]

// A link that ran through a third guest would look like two friendships that don't exist. This
// gives the gentlest bend that leaves everyone else `room`, or else the one that comes nearest to
// that.
pub fn bend_around(places: [Point], from: Point, to: Point, room: F64) -> F64 {
  length = from.distance_to(to)
  nearby = places.filter(
    place => place != from
      and place != to
      and place.distance_to(from) + place.distance_to(to) < 1.1 * length + room
  )
  gentlest_first.min_by(bend => -min(clearance(Curve { from, to, bend }, nearby), room)) else never
}

const samples = 24

fn clearance(curve: Curve, places: [Point]) -> F64 {
  var least = F64.infinity()
  for sample in 1..samples {
    point = curve.at(F64(sample) / F64(samples))
    for place in places { least = min(least, point.distance_to(place)) }
  }

  least
}

test "a link bends round a guest who's in its way" {
  (from, to, bystander) = (Point {}, Point { x: 200.0 }, Point { x: 100.0, y: 5.0 })
  bend = bend_around([from, bystander, to], from, to, 20.0)
  expect Curve { from, to, bend }.at(0.5).svg() == "100.0 -18.0"
  expect Curve { from, to, bend }.reversed().at(0.5).svg() == "100.0 -18.0"
}
