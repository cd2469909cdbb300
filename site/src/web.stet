// The friendships as a graph, in the form that the searches need.
import ./party { Party }

// A guest's position in the list of names.
pub type Guest = Size

pub data Link { a: Guest, b: Guest }

pub fn Link.touches(self, guest: Guest?) -> Bool { guest == @a or guest == @b }

// Each guest's friends. A friend is always another guest, and the friendship is always returned.
pub type Web { pub readonly friends: List<List<Guest>> }
  claim every a in 0..@friends.size {
    every b in @friends[a] { b < @friends.size and b != a and @friends[b].has(a) }
  }

pub fn everyone(count: Size) -> List<Guest> { List.filled_by(count, guest => guest) }

pub spec fn Web.is_of(self, party: Party, names: [Text]) -> Bool {
  @size() == names.size and every a in 0..names.size {
    every b in 0..names.size { @knows(a, b) == party.are_friends(names[a], names[b]) }
  }
}

pub fn Web.new(party: Party, names: [Text]) -> Web {
  claim result.is_of(party, names)

  guests = everyone(names.size)
  Web { friends: guests.map(a => guests.filter(b => party.are_friends(names[a], names[b]))) }
}

pub fn Web.size(self) -> Size { @friends.size }

pub fn Web.knows(self, a: Guest, b: Guest) -> Bool { a < @size() and @friends[a].has(b) }

// Each friendship once, with its earlier guest first.
pub fn Web.links(self) -> List<Link> {
  claim every link: Link {
    result.has(link) == (link.a < link.b and @knows(link.a, link.b))
  }

  guests = everyone(@size())
  prove every link: Link {
    if link.a < link.b and @knows(link.a, link.b) {
      guests[link.a] == link.a and @links_from(link.a).has(link)
    }
  }

  guests.flat_map(a => @links_from(a))
}

fn Web.links_from(self, a: Guest) -> List<Link> {
  @friends[a].filter(b => a < b).map(b => Link { a, b })
}

// The guest keeps their position, so that the others do too, but no longer knows anyone.
pub fn Web.without(self, absent: Guest) -> Web {
  claim result.size() == @size()
  claim every a: Guest, b: Guest {
    result.knows(a, b) == (@knows(a, b) and a != absent and b != absent)
  }

  Web { friends: everyone(@size()).map(a => @friends[a].filter(b => a != absent and b != absent)) }
}

pub fn Web.cut(edit self, link: Link) {
  @friends[link.a].retain(friend => friend != link.b)
  @friends[link.b].retain(friend => friend != link.a)
}
