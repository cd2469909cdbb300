// The search for a good plan. It packs the households in, shakes them about by simulated annealing,
// and then takes every move or swap that still helps. Its dice always fall the same way.
import random
import ./draft { Draft, Totals, Unit }

// Each household's table, or none if it waits.
pub fn propose(units: [Unit], seats: [Int]) -> List<Size?> {
  movers = List.filled_by(units.size, who => Size(who)).filter(who => units[who].pinned_at is none)
  var draft = Draft(units, seats)
  if movers.is_empty() or seats.is_empty() { return draft.table_of }
  pack(edit draft, units, movers)
  for goal in Goal.all { draft = annealed(draft, units, movers, goal) }
  while improve(edit draft, units, movers) {}
  draft.table_of
}

// The largest go first, each to the fullest table that has room. No seat is wasted on a single
// guest while a couple could use it, so if none is larger than that, this seats as many as can be.
fn pack(edit draft: Draft, units: [Unit], movers: [Size]) {
  tables = List.filled_by(draft.free.size, table => Size(table))
  for who in movers.sorted_by(who => -units[who].size) {
    roomy = tables.filter(table => draft.has_room(table, units[who].size))
    draft.move(units, who, roomy.min_by(table => draft.free[table]))
  }
}

const stages = 50
const tries_per_household = 100

// This bounds the time for a large party, or one in which most know each other.
const most_work_per_stage = 200_000

// The first shaking only looks for seats. The second never gives any up.
type Goal = seats | company

fn annealed(start: Draft, units: [Unit], movers: [Size], goal: Goal) -> Draft {
  work_per_try = 10 + units.sum(unit => unit.friends.size) / units.size
  tries = min(tries_per_household * movers.size, most_work_per_stage / work_per_try)
  var draft = copy start, best = copy start, dice = random.new(1), moved = List<(Size, Size?)>()
  for stage in 0..stages {
    if goal is :seats and (best.table_of.all(table => table is not none) or best.free.sum() == 0) {
      break
    }

    // Early on, it's often worth a loss to get somewhere better.
    patience = 0.45 * F64(stages - stage) / F64(stages)
    for _ in 0..tries {
      before = copy draft.totals
      shake(edit draft, units, movers[dice.below(movers.size)], edit dice, edit moved)
      is_kept = loss_of(before, draft.totals, goal, stage) is some(loss)
        and is_borne(loss, patience, edit dice)
      while moved.pop() is some((who, from)) {
        if not is_kept { draft.move(units, who, from) }
      }

      if draft.totals.is_better_than(best.totals) { best = copy draft }
    }
  }

  best
}

// It's none for a change that's never worth making. Stranding someone costs more at each stage.
fn loss_of(before: Totals, after: Totals, goal: Goal, stage: Int) -> Int? {
  if goal is :seats or after.seated > before.seated { return before.seated - after.seated }
  if after.seated < before.seated { return none }
  before.friendships - after.friendships + (2 + stage / 5) * (after.stranded - before.stranded)
}

// Each point of loss is another throw to win.
fn is_borne(loss: Int, patience: F64, edit dice: random.Rng) -> Bool {
  for _ in 0..loss {
    if not dice.chance(patience) { return false }
  }

  true
}

// Sends a household to another table, most often a friend's. Any who must make way take its seats,
// or some that are free, or wait. `moved` gets where each of them was.
fn shake(
  edit draft: Draft,
  units: [Unit],
  who: Size,
  edit dice: random.Rng,
  edit moved: List<(Size, Size?)>,
) {
  (unit, from) = (units[who], copy draft.table_of[who])
  friends_table = if dice.chance(0.8) and dice.choice(unit.friends) is some((friend, _)) {
    draft.table_of[friend]
  } else {
    none
  }

  to = friends_table else Size(dice.below(draft.free.size))
  if from == to { return }
  if draft.free[to] + draft.movable[to].sum(other => units[other].size) < unit.size { return }

  moved.push((who, from))
  draft.move(units, who, none)
  while not draft.has_room(to, unit.size) or (moved.size == 1 and dice.chance(0.3)) {
    other = dice.choice(draft.movable[to]) else break
    moved.push((other, to))
    draft.move(units, other, none)
  }

  draft.move(units, who, to)
  for (other, _) in moved[1..] {
    size = units[other].size
    has_seats = from is not none and draft.has_room(from, size)
    draft.move(
      units,
      other,
      if has_seats { from } else { draft.free.find_where(free => free >= size) },
    )
  }
}

// Tries each move and each swap once, and keeps those that help. Returns whether any did.
fn improve(edit draft: Draft, units: [Unit], movers: [Size]) -> Bool {
  at_first = copy draft.totals
  for position, who in movers {
    for table in 0..draft.free.size {
      (before, from) = copy (draft.totals, draft.table_of[who])
      if from == table or not draft.has_room(table, units[who].size) { continue }
      draft.move(units, who, table)
      if not draft.totals.is_better_than(before) { draft.move(units, who, from) }
    }

    for other in movers[..position] { swap_if_better(edit draft, units, who, other) }
  }

  draft.totals != at_first
}

fn swap_if_better(edit draft: Draft, units: [Unit], a: Size, b: Size) {
  (before, table_a, table_b) = copy (draft.totals, draft.table_of[a], draft.table_of[b])
  extra = units[a].size - units[b].size
  if table_a == table_b
      or not draft.has_room(table_b, extra)
      or not draft.has_room(table_a, -extra) {
    return
  }

  draft.move(units, a, table_b)
  draft.move(units, b, table_a)
  if draft.totals.is_better_than(before) { return }
  draft.move(units, a, table_a)
  draft.move(units, b, table_b)
}
