// Packs discs into a canvas, so that those with friendships between them are near one another.
import random
import ./clusters { Fate }
import ./point { Point, golden_angle, polar }

pub data Canvas { width: F64, height: F64 }

pub fn Canvas.middle(self) -> Point { Point { x: @width / 2.0, y: @height / 2.0 } }

pub fn Canvas.is_wide(self) -> Bool { @width > @height }

pub data Disc { center: Point, radius: F64, fate: Fate = :stays }

// The positions of two discs that have a friendship between them.
pub type Bond = (Size, Size)

const rounds = 160
const most_quiet_rounds = 1000

// Lets the discs settle from where they are.
fn settle(edit discs: List<Disc>, bonds: [Bond], canvas: Canvas) {
  // The pull to the middle is weaker along the canvas's long side, so the discs take its shape.
  shape = canvas.width / canvas.height
  for round in 0..rounds {
    heat = F64(rounds - round) / F64(rounds)
    for edit disc in discs {
      disc.center.x *= 1.0 - 0.04 * heat / (shape * shape)
      disc.center.y *= 1.0 - 0.04 * heat * shape * shape
    }

    for (a, b) in bonds {
      pull = discs[b].center.minus(discs[a].center).times(0.02 * heat)
      move_apart(edit discs, a, b, pull.times(-1.0))
    }

    _ = separate(edit discs)
  }

  // Nothing pulls in the last rounds, so that the discs end up clear of each other.
  for _ in 0..most_quiet_rounds {
    if separate(edit discs) < 1.0 { return }
  }
}

fn move_apart(edit discs: List<Disc>, a: Size, b: Size, step: Point) {
  discs[a].center = discs[a].center.minus(step)
  discs[b].center = discs[b].center.plus(step)
}

// Returns the worst overlap that it found.
fn separate(edit discs: List<Disc>) -> F64 {
  var worst = 0.0
  for b in 0..discs.size {
    for a in 0..b {
      distance = discs[a].center.distance_to(discs[b].center)
      overlap = discs[a].radius + discs[b].radius + gap(discs[a].fate, discs[b].fate) - distance
      if overlap <= 0.0 { continue }
      worst = max(worst, overlap)
      direction = if distance < 0.01 {
        polar(1.0, F64(a + b) * golden_angle)
      } else {
        discs[b].center.minus(discs[a].center).times(1.0 / distance)
      }

      move_apart(edit discs, a, b, direction.times(overlap / 2.0))
    }
  }

  worst
}

fn gap(a: Fate, b: Fate) -> F64 {
  if a == b or a is :lifted or b is :lifted { 26.0 } else { 170.0 }
}

// The discs' centers are from the middle of their room, and `scale` is how much they can be
// enlarged in it.
pub data Packing { discs: List<Disc>, scale: F64 }

pub type Start = scattered | where_they_are

// `height_at` is how much of the canvas, from the top, the discs may have at each scale.
pub fn pack(
  take discs: List<Disc>,
  start: Start,
  bonds: [Bond],
  canvas: Canvas,
  height_at: fn(F64) -> F64,
) -> Packing {
  if start is :scattered { return pack_afresh(discs, bonds, canvas, height_at) }
  settle(edit discs, bonds, canvas)
  squeeze(discs, canvas, height_at)
}

// Settles the discs from several scattered starts, and keeps the clearest outcome.
fn pack_afresh(discs: [Disc], bonds: [Bond], canvas: Canvas, height_at: fn(F64) -> F64) -> Packing {
  var dice = random.new(1), attempts = List<Packing>()

  // An attempt's work grows with the square of the number of discs, so fewer discs get more tries.
  for _ in 0..(6000 / (discs.size * discs.size + 1)).clamp(1, 150) {
    var attempt = List<Disc>()
    for disc in discs {
      center = Point { x: canvas.width * dice.float(), y: canvas.height * dice.float() }
      attempt.push(Disc { ..disc, center: center.minus(canvas.middle()) })
    }

    settle(edit attempt, bonds, canvas)
    attempts.push(squeeze(attempt, canvas, height_at))
  }

  attempts.min_by(attempt => clutter(attempt, bonds)) else never
}

// Links are hard to follow if they're long or cross another disc. Small names are worse still.
fn clutter(packing: Packing, bonds: [Bond]) -> F64 {
  discs = packing.discs
  length = bonds.sum(((a, b)) => discs[a].center.distance_to(discs[b].center))
  obstacles = bonds.sum(bond => obstacles_on(bond, discs))
  (length + 500.0 * F64(obstacles + 1))
    / packing.scale.powi(if packing.scale < 1.0 { 5 } else { 1 })
}

fn obstacles_on(bond: Bond, discs: [Disc]) -> Size {
  (from, to) = (discs[bond.0], discs[bond.1])
  halfway = from.center.toward(to.center, 0.5)
  discs.count(
    disc => disc != from and disc != to and disc.center.distance_to(halfway) < disc.radius + 32.0
  )
}

pub const margin = 8.0
const title_room = 18.0
const largest_scale = 1.5

// With names this large, the discs are better left where their links put them.
const ample_scale = 1.25

// The zoom's buttons cover this much of the canvas's bottom right corner.
pub const buttons = Canvas { width: 150.0, height: 52.0 }

// Enlarges the discs a little at a time, so that they shuffle into the corners, until they jam.
fn squeeze(take discs: List<Disc>, canvas: Canvas, height_at: fn(F64) -> F64) -> Packing {
  center(edit discs)
  var scale = largest_scale
  while height_at(scale) < 0.0
      or discs.any(disc => walled_in(disc, canvas, height_at(scale), scale) != disc.center) {
    scale *= 0.95
  }

  while scale < ample_scale {
    larger = scale * 1.02
    var shuffled = copy discs
    if not confine(edit shuffled, canvas, height_at(larger), larger) { break }
    discs = shuffled
    scale = larger
  }

  Packing { discs, scale }
}

fn center(edit discs: List<Disc>) {
  (left, right) = span(discs, center => center.x) else return
  (top, bottom) = span(discs, center => center.y) else return
  middle = Point { x: left + right, y: top + bottom }.times(0.5)
  for edit disc in discs { disc.center = disc.center.minus(middle) }
}

fn span(discs: [Disc], along: fn(Point) -> F64) -> (F64, F64)? {
  low = try discs.map(disc => along(disc.center) - disc.radius).min()
  (low, try discs.map(disc => along(disc.center) + disc.radius).max())
}

// Returns whether the discs came to rest inside the walls, and clear of each other.
fn confine(edit discs: List<Disc>, canvas: Canvas, height: F64, scale: F64) -> Bool {
  if height < 0.0 { return false }
  for _ in 0..80 {
    var worst = 0.0
    for edit disc in discs {
      pushed = walled_in(disc, canvas, height, scale) else return false
      worst = max(worst, pushed.distance_to(disc.center))
      disc.center = pushed
    }

    if max(worst, separate(edit discs)) < 1.0 { return true }
  }

  false
}

// Where the walls and the buttons would push a disc, or none if it's too large to go between them.
fn walled_in(disc: Disc, canvas: Canvas, height: F64, scale: F64) -> Point? {
  across = (canvas.width / 2.0 - margin) / scale - disc.radius
  down = (height / 2.0 - margin) / scale - disc.radius
  if across < 0.0 or down < title_room / 2.0 { return none }
  inside = Point {
    x: disc.center.x.clamp(-across, across),
    y: disc.center.y.clamp(title_room - down, down),
  }

  corner = Point {
    x: canvas.width / 2.0 - buttons.width,
    y: canvas.height - buttons.height - height / 2.0,
  }.times(1.0 / scale)

  nearest = Point { x: max(inside.x, corner.x), y: max(inside.y, corner.y) }
  distance = inside.distance_to(nearest)
  if distance >= disc.radius { return inside }
  if distance < 1.0 { return Point { ..inside, y: corner.y - disc.radius } }
  nearest.toward(inside, disc.radius / distance)
}
