// Points in the picture, where y grows downward.

pub const full_turn = 6.283185307179586

// Turning by this again and again never repeats a direction, as in a sunflower's head.
pub const golden_angle = 2.399963229728653

pub data Point { x: F64 = 0.0, y: F64 = 0.0 }

pub fn polar(radius: F64, angle: F64) -> Point {
  Point { x: radius * angle.cos(), y: radius * angle.sin() }
}

// Points with positions from 0 up fill a disc evenly, a little over `spacing` apart.
pub fn sunflower(position: Size, spacing: F64) -> Point {
  polar(0.66 * spacing * (F64(position) + 0.5).sqrt(), F64(position) * golden_angle)
}

pub fn Point.plus(self, other: Point) -> Point { Point { x: @x + other.x, y: @y + other.y } }

pub fn Point.minus(self, other: Point) -> Point { Point { x: @x - other.x, y: @y - other.y } }

pub fn Point.times(self, factor: F64) -> Point { Point { x: @x * factor, y: @y * factor } }

pub fn Point.quarter_turn(self) -> Point { Point { x: -@y, y: @x } }

pub fn Point.distance_to(self, other: Point) -> F64 {
  (across, down) = (other.x - @x, other.y - @y)
  (across * across + down * down).sqrt()
}

pub fn Point.toward(self, other: Point, share: F64) -> Point {
  @plus(other.minus(self).times(share))
}

// The point as SVG writes it in a path.
pub fn Point.svg(self) -> Text { "{@x.to_fixed(1)} {@y.to_fixed(1)}" }

pub fn middle_of(points: [Point]) -> Point {
  require not points.is_empty()

  Point { x: points.sum(point => point.x), y: points.sum(point => point.y) }.times(
    1.0 / F64(points.size)
  )
}
