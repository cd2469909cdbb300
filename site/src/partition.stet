// A division of the guests into groups. The circles are one, and so are the groups that are left
// when someone is lifted out.
import ./chains { are_connected, distances_from }
import ./web { Guest, Link, Web, everyone }

pub type Partition { pub readonly groups: List<List<Guest>>, pub readonly group_of: List<Size> }
  // Every guest has a group, is listed in it once, and is listed in no other.
  claim every group in @group_of { group < @groups.size }
  claim every group, members in @groups {
    every guest in 0..@group_of.size { members.has(guest) == (@group_of[guest] == group) }
  }
  claim every members in @groups {
    every i in 0..members.size {
      members[i] < @group_of.size and (i == 0 or members[i - 1] < members[i])
    }
  }
  // No group is empty, so each can be counted, and named after someone.
  claim every members in @groups { members.size > 0 }

fn Partition.of(take group_of: List<Size>, count: Size) -> Partition {
  proved require every group in group_of { group < count }
  proved require every group in 0..count { group_of.has(group) }
  claim result.group_of == group_of and result.groups.size == count

  guests = everyone(group_of.size)
  groups = List.filled_by(count, group => guests.filter(guest => group_of[guest] == group))
  Partition { groups, group_of }
}

pub fn Partition.count(self) -> Size { @groups.size }

pub fn Partition.holds(self, link: Link) -> Bool { @group_of[link.a] == @group_of[link.b] }

// The groups' numbers. Of two that are the same size, the one with the earlier guest comes first.
pub fn Partition.largest_first(self) -> List<Size> {
  claim result.all_distinct(group => group)
  claim every group: Size { result.has(group) == (group < @count()) }

  List
    .filled_by(@count(), group => Size(group))
    .sorted_by(group => (-Int(@groups[group].size), @groups[group]))
}

// At least one of the members, but not all.
pub spec fn are_some_of(leavers: [Guest], members: [Guest]) -> Bool {
  leavers.size > 0
    and (every guest in leavers { members.has(guest) })
    and any guest in members { not leavers.has(guest) }
}

// Moves some guests to a new group at the end. The other groups keep their numbers.
pub fn Partition.with_group(self, leavers: [Guest]) -> Partition {
  proved require any members in @groups { are_some_of(leavers, members) }
  claim result.group_of.size == @group_of.size and every guest, group in @group_of {
    result.group_of[guest] == if leavers.has(guest) { @count() } else { group }
  }

  group_of = List.filled_by(@group_of.size, guest => if leavers.has(guest) {
    @count()
  } else {
    @group_of[guest]
  })

  prove group_of[leavers[0]] == @count()
  prove every members in @groups { not leavers.has(members[0]) or are_some_of(leavers, members) }
  prove every group, members in @groups {
    any guest in members { group_of[guest] == group }
  }

  Partition.of(group_of, @count() + 1)
}

// Two guests are on the same island if some chain joins them.
pub fn islands_of(web: Web) -> Partition {
  claim result.group_of.size == web.size()
  claim every a in 0..web.size() {
    every b in 0..web.size() {
      (result.group_of[a] == result.group_of[b]) == are_connected(web, a, b)
    }
  }

  var island_of = List<Size?>.filled(web.size(), none), count: Size = 0
  for origin in 0..web.size() {
    invariant count <= origin and every guest in 0..origin { island_of.get(guest) is some(some(_)) }
    invariant every island in 0..count { island_of.has(island) }

    if island_of[origin] is none {
      island_of = with_island(web, island_of, origin, count)
      count += 1
    }
  }

  Partition.of(island_of.map(island => island else never), count)
}

// Whoever has an island so far shares it with just those who are connected to them.
spec fn are_whole_islands(web: Web, island_of: [Size?], count: Int) -> Bool {
  island_of.size == web.size() and every a in 0..web.size() {
    if island_of[a] is some(island) {
      island < count
        and every b in 0..web.size() { (island_of[b] == island) == are_connected(web, a, b) }
    }
  }
}

fn with_island(web: Web, island_of: [Size?], origin: Guest, island: Size) -> List<Size?> {
  proved require are_whole_islands(web, island_of, island)
  proved require origin < web.size() and island_of[origin] is none
  claim are_whole_islands(web, result, island + 1) and result[origin] == island
  claim every guest in 0..web.size() {
    island_of[guest] is none or result[guest] == island_of[guest]
  }

  distances = distances_from(web, origin)
  prove every a: Guest, b: Guest {
    if a < web.size() and b < web.size() and distances[a] is not none {
      are_connected(web, a, b) == (distances[b] is not none)
        and are_connected(web, b, a) == (distances[b] is not none)
    }
  } by {
    chains.reaches_whole_island(web, origin, distances, a, b)
  }

  List.filled_by(web.size(), guest => if distances[guest] is none {
    island_of[guest]
  } else {
    some(island)
  })
}
