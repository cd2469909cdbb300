// The seating plan: the tables, and who sits at which. A guest who has no place in it is waiting.
import json { Json }
import ./party { Party }

pub const fewest_seats = 2
pub const most_seats = 20
const usual_seats = 8

pub type Seats = Int where fewest_seats <= it <= most_seats

// A table keeps its id when an earlier one is removed, so a tab that missed that still means the
// right table. The hosts see only its position.
pub type TableId = Int

pub data Place { table: TableId, is_pinned: Bool = false }
pub Place is Json

pub type Plan { pub readonly tables: Map<TableId, Seats>, pub readonly places: Map<Text, Place> }
  // Every place is at one of the tables, and no table is overfull. A saved plan is tested against
  // this as it's read.
  claim every _, place in @places { @tables.has(place.table) }
  // allow(slow-guard): a wedding has hundreds of guests, and tens of tables.
  claim every id, seats in @tables { @places.count((_, place) => place.table == id) <= seats }

pub Plan is Json

// Only guests are seated, and no household is split, or partly pinned.
pub fn Plan.suits(self, party: Party) -> Bool {
  @places.all((name, _) => party.has(name))
    and party.ties.all(tie => @places.get(tie.first) == @places.get(tie.second))
}

// Just enough empty tables.
pub fn Plan.new(party: Party) -> Plan {
  claim result.places.is_empty() and result.suits(party)

  var tables = Map<TableId, Seats>()
  for id in 1..=party.guest_count().ceil_div(usual_seats) { tables[id] = usual_seats }
  Plan { tables, places: Map() }
}

pub fn Plan.table_ids(self) -> List<TableId> { @tables.keys().sorted() }

pub fn Plan.table_of(self, name: Str) -> TableId? { @places.get(name)?.table }

pub fn Plan.is_pinned(self, name: Str) -> Bool { @places.get(name)?.is_pinned else false }

pub fn Plan.count_at(self, id: TableId) -> Int { @places.count((_, place) => place.table == id) }

// The new table is like the last one.
pub fn Plan.add_table(edit self) {
  claim identical(@places, old @places) and @tables.size == old @tables.size + 1
  claim every id, seats in old @tables { @tables.get(id) == seats }

  last = @tables.keys().max() else 0
  @tables[last + 1] = @tables.get(last) else usual_seats
}

// Those who were at this table wait, and nobody else has moved.
pub spec fn has_cleared(before: Plan, after: Plan, id: TableId) -> Bool {
  every name: Text {
    after.places.get(name)
      == if before.table_of(name) == id { none } else { before.places.get(name) }
  }
}

pub fn Plan.remove_table(edit self, id: TableId) {
  claim has_cleared(old self, self, id)
  claim every other: TableId {
    @tables.get(other) == if other == id { none } else { (old @tables).get(other) }
  }

  @places.retain((_, place) => place.table != id)
  _ = @tables.swap_remove(id)
}

pub fn Plan.set_seats(edit self, id: TableId, seats: Seats) {
  claim if (old self).count_at(id) > seats {
    has_cleared(old self, self, id)
  } else {
    identical(@places, old @places)
  }

  claim every other: TableId {
    @tables.get(other)
      == if other == id and (old @tables).has(id) { some(seats) } else { (old @tables).get(other) }
  }

  if @count_at(id) > seats { @places.retain((_, place) => place.table != id) }
  if @tables.has(id) { @tables[id] = seats }
}

// These guests have this place, or wait if it's none, and nobody else has moved.
pub spec fn has_moved(before: Plan, after: Plan, group: Set<Text>, place: Place?) -> Bool {
  identical(after.tables, before.tables) and every name: Text {
    after.places.get(name) == if group.has(name) { place } else { before.places.get(name) }
  }
}

pub fn Plan.unseat(edit self, group: Set<Text>) {
  claim has_moved(old self, self, group, none)

  @places.retain((name, _) => not group.has(name))
}

pub fn Plan.unseat_unpinned(edit self) {
  claim identical(@tables, old @tables) and every name: Text {
    @places.get(name) == if (old self).is_pinned(name) { (old @places).get(name) } else { none }
  }

  @places.retain((_, place) => place.is_pinned)
}

// How many seats a table has for this group, counting those that it has already.
pub fn Plan.room_for(self, group: Set<Text>, id: TableId) -> Int {
  require @tables.has(id)

  @tables[id] - @places.count((name, place) => place.table == id and not group.has(name))
}

// Returns false, and changes nothing, unless they all fit.
pub fn Plan.seat(edit self, group: Set<Text>, place: Place) -> Bool {
  claim result
    == (old @tables.has(place.table) and group.size <= (old self).room_for(group, place.table))
  claim if result { has_moved(old self, self, group, place) } else { identical(self, old self) }

  if not @tables.has(place.table) or group.size > @room_for(group, place.table) { return false }
  @places.retain((name, _) => not group.has(name))
  spec others = @places
  names = group.keys()
  for done, name in names {
    invariant every x: Text {
      @places.get(x) == if names[..done].has(x) { some(place) } else { others.get(x) }
    }

    invariant every id: TableId {
      @places.count((_, it) => it.table == id)
        <= others.count((_, it) => it.table == id) + if id == place.table { done } else { 0 }
    }

    @places[name] = place
  }

  true
}

// The guest's place goes by their new name.
pub fn Plan.rename(edit self, name: Str, new_name: Str) {
  proved require not @places.has(new_name)
  claim identical(@tables, old @tables) and @places.get(new_name) == (old @places).get(name)
  claim every other: Text {
    other == new_name
      or @places.get(other) == if other == name { none } else { (old @places).get(other) }
  }

  if @places.swap_remove(name) is some(place) { @places[new_name] = place }
}
