// A plan in the making, which keeps its totals up to date as households move. It knows households
// and tables only by their positions.

// A household, as the search sees it. `friends` has the other households in which it has friends,
// and how many friendships it has with each.
pub data Unit { size: Int, inner_friendships: Int, friends: List<(Size, Int)>, pinned_at: Size? }

pub data Totals { seated: Int = 0, stranded: Int = 0, friendships: Int = 0 }

// The aims, in order.
pub fn Totals.is_better_than(self, other: Totals) -> Bool {
  (@seated, -@stranded, @friendships) > (other.seated, -other.stranded, other.friendships)
}

// `company` counts each household's friendships with the others at its table. `movable` has each
// table's unpinned households.
pub type Draft {
  pub readonly table_of: List<Size?>,
  pub readonly free: List<Int>,
  pub readonly movable: List<List<Size>>,
  pub readonly totals: Totals = Totals {},
  company: List<Int>,
}

// Only those who are pinned are seated.
pub fn Draft.new(units: [Unit], seats: [Int]) -> Draft {
  var draft = Draft {
    table_of: List.filled(units.size, none),
    free: seats,
    movable: List.filled(seats.size, []),
    company: List.filled(units.size, 0),
  }

  for who, unit in units { draft.move(units, who, unit.pinned_at) }
  draft
}

pub fn Draft.has_room(self, table: Size?, guests: Int) -> Bool {
  if table is some(position) { @free[position] >= guests } else { true }
}

// It doesn't look for room, so that a swap can be two moves.
pub fn Draft.move(edit self, units: [Unit], who: Size, to: Size?) {
  if @table_of[who] is some(from) { @leave(units[who], who, from) }
  if to is some(table) { @join(units[who], who, table) }
}

fn Draft.leave(edit self, unit: Unit, who: Size, table: Size) {
  @table_of[who] = none
  @free[table] += unit.size
  _ = @movable[table].swap_remove(@movable[table].find(who) else panic("a pinned household moved"))
  @totals.seated -= unit.size
  @totals.friendships -= unit.inner_friendships + @company[who]
  if @company[who] == 0 and not unit.friends.is_empty() { @totals.stranded -= 1 }
  @company[who] = 0
  for (friend, count) in unit.friends {
    if @table_of[friend] != table { continue }
    @company[friend] -= count
    if @company[friend] == 0 { @totals.stranded += 1 }
  }
}

fn Draft.join(edit self, unit: Unit, who: Size, table: Size) {
  for (friend, count) in unit.friends {
    if @table_of[friend] != table { continue }
    if @company[friend] == 0 { @totals.stranded -= 1 }
    @company[friend] += count
    @company[who] += count
  }

  @table_of[who] = table
  @free[table] -= unit.size
  if unit.pinned_at is none { @movable[table].push(who) }
  @totals.seated += unit.size
  @totals.friendships += unit.inner_friendships + @company[who]
  if @company[who] == 0 and not unit.friends.is_empty() { @totals.stranded += 1 }
}
