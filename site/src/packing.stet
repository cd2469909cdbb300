// Packs discs into a canvas, so that those with friendships between them are near one another.
import random
import ./clusters { Fate }
import ./point { Point, golden_angle, polar }

pub data Canvas { width: F64, height: F64 }

pub fn Canvas.middle(self) -> Point { Point { x: @width / 2.0, y: @height / 2.0 } }

pub fn Canvas.is_wide(self) -> Bool { @width > @height }

pub data Disc { center: Point, radius: F64, fate: Fate = :stays }

// The positions of two discs that have a friendship between them.
pub type Bond = (Size, Size)

const rounds = 160
const most_quiet_rounds = 1000

// Lets the discs settle from where they are.
pub fn settle(edit discs: List<Disc>, bonds: [Bond], canvas: Canvas) {
  // The pull to the middle is weaker along the canvas's long side, so the discs take its shape.
  shape = canvas.width / canvas.height
  for round in 0..rounds {
    heat = F64(rounds - round) / F64(rounds)
    for edit disc in discs {
      disc.center.x *= 1.0 - 0.04 * heat / (shape * shape)
      disc.center.y *= 1.0 - 0.04 * heat * shape * shape
    }

    for (a, b) in bonds {
      pull = discs[b].center.minus(discs[a].center).times(0.02 * heat)
      move_apart(edit discs, a, b, pull.times(-1.0))
    }

    _ = separate(edit discs)
  }

  // Nothing pulls in the last rounds, so that the discs end up clear of each other.
  for _ in 0..most_quiet_rounds {
    if separate(edit discs) < 1.0 { return }
  }
}

fn move_apart(edit discs: List<Disc>, a: Size, b: Size, step: Point) {
  discs[a].center = discs[a].center.minus(step)
  discs[b].center = discs[b].center.plus(step)
}

// Returns the worst overlap that it found.
fn separate(edit discs: List<Disc>) -> F64 {
  var worst = 0.0
  for b in 0..discs.size {
    for a in 0..b {
      distance = discs[a].center.distance_to(discs[b].center)
      overlap = discs[a].radius + discs[b].radius + gap(discs[a].fate, discs[b].fate) - distance
      if overlap <= 0.0 { continue }
      worst = max(worst, overlap)
      direction = if distance < 0.01 {
        polar(1.0, F64(a + b) * golden_angle)
      } else {
        discs[b].center.minus(discs[a].center).times(1.0 / distance)
      }

      move_apart(edit discs, a, b, direction.times(overlap / 2.0))
    }
  }

  worst
}

fn gap(a: Fate, b: Fate) -> F64 {
  if a == b or a is :lifted or b is :lifted { 34.0 } else { 170.0 }
}

// Settles the discs from several scattered starts, and keeps the clearest outcome.
pub fn pack(discs: [Disc], bonds: [Bond], canvas: Canvas) -> List<Disc> {
  var dice = random.new(1), attempts = List<List<Disc>>()

  // An attempt's work grows with the square of the number of discs, so fewer discs get more tries.
  for _ in 0..(6000 / (discs.size * discs.size + 1)).clamp(1, 150) {
    var attempt = List<Disc>()
    for disc in discs {
      center = Point { x: canvas.width * dice.float(), y: canvas.height * dice.float() }
      attempt.push(Disc { ..disc, center: center.minus(canvas.middle()) })
    }

    settle(edit attempt, bonds, canvas)
    attempts.push(attempt)
  }

  attempts.min_by(attempt => clutter(attempt, bonds, canvas)) else never
}

// Links are hard to follow if they're long or cross another disc, or if the picture has to be
// shrunk.
fn clutter(discs: [Disc], bonds: [Bond], canvas: Canvas) -> F64 {
  length = bonds.sum(((a, b)) => discs[a].center.distance_to(discs[b].center))
  obstacles = bonds.sum(bond => obstacles_on(bond, discs))
  (length + 500.0 * F64(obstacles + 1)) / fit(discs, canvas).scale
}

fn obstacles_on(bond: Bond, discs: [Disc]) -> Size {
  (from, to) = (discs[bond.0], discs[bond.1])
  halfway = from.center.toward(to.center, 0.5)
  discs.count(
    disc => disc != from and disc != to and disc.center.distance_to(halfway) < disc.radius + margin
  )
}

// How to enlarge the discs, and then move them, so that they're in the middle of the canvas.
pub data Fit { scale: F64 = 1.0, shift: Point = Point {} }

const margin = 32.0
const largest_scale = 1.5

pub fn fit(discs: [Disc], canvas: Canvas) -> Fit {
  (left, right) = span(discs, center => center.x) else return Fit {}
  (top, bottom) = span(discs, center => center.y) else return Fit {}
  across = (canvas.width - 2.0 * margin) / (right - left)
  down = (canvas.height - 2.0 * margin) / (bottom - top)
  scale = min(min(across, down), largest_scale)
  middle = Point { x: left + right, y: top + bottom }.times(0.5)
  Fit { scale, shift: canvas.middle().minus(middle.times(scale)) }
}

fn span(discs: [Disc], along: fn(Point) -> F64) -> (F64, F64)? {
  low = try discs.map(disc => along(disc.center) - disc.radius).min()
  (low, try discs.map(disc => along(disc.center) + disc.radius).max())
}

pub fn Fit.apply(self, point: Point) -> Point { point.times(@scale).plus(@shift) }
