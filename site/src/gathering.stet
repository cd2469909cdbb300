// All that's worked out once for a party: its circles, and who holds them together.
import ./chains { Route, are_connected, is_chain, shortest_chain }
import ./circles { Cutting }
import ./indispensable { is_indispensable, separates }
import ./partition { Partition, islands_of }
import ./party { Party, lists_each_guest_once }
import ./traffic { routes_by_link }
import ./web { Guest, Link, Web, everyone }

part proofs/gathering

pub type Gathering {
  pub readonly party: Party,
  pub readonly names: List<Text>,
  pub readonly web: Web,
  pub readonly cutting: Cutting,
  pub readonly indispensable: List<Guest>,
}
  // The names, the web and the circles are all of this one party.
  claim lists_each_guest_once(@party, @names) and @web.is_of(@party, @names)
  claim @cutting.whole == @web
  // Just those guests are marked whose removal would disconnect two others.
  claim every guest in 0..@web.size() {
    @indispensable.has(guest) == any a: Guest, b: Guest { separates(@web, guest, a, b) }
  }
  claim every guest in @indispensable { guest < @names.size }

// A party that's still being cut. Every Gathering is made from one of these.
pub type Inquiry { party: Party, names: List<Text>, cutting: Cutting }
  claim lists_each_guest_once(@party, @names) and @cutting.whole.is_of(@party, @names)

pub fn Inquiry.new(party: Party) -> Inquiry {
  claim identical(result.party, party)

  names = party.names()
  Inquiry { party, names, cutting: Cutting(Web(party, names)) }
}

// Returns false if there's nothing left to cut.
pub fn Inquiry.cut_once(edit self) -> Bool {
  claim identical(@party, old @party)

  @cutting.cut_once()
}

pub fn Inquiry.finished(take self) -> Gathering {
  claim identical(result.party, old @party)

  Inquiry { party, names, cutting } = take self
  web = cutting.whole
  indispensable = everyone(web.size()).filter(guest => is_indispensable(web, guest))
  Gathering { party, names, web, cutting: cutting.finished(), indispensable }
}

// Does all the cutting in one go, so it's for small parties.
pub fn Gathering.of(party: Party) -> Gathering { Inquiry(party).finished() }

pub fn Gathering.find(self, name: Str?) -> Guest? {
  claim (result is not none) == (name is some(known) and @party.has(known))
  claim if result is some(guest) { guest < @names.size and name == @names[guest] }

  @names.find(try name)
}

pub fn Gathering.names_of(self, guests: [Guest]) -> List<Text> {
  claim result.size == guests.size and every i, guest in guests { @names.get(guest) == result[i] }

  guests.map(guest => @names[guest])
}

// The chain that the page lights. `brief` says what it is, in terms of the list.
pub fn Gathering.chain(self, from: Guest, to: Guest, lifted: Guest?) -> List<Guest>? {
  require from < @web.size() and to < @web.size()
  claim never panics
  claim terminates

  absent = lifted else return shortest_chain(@web, from, to)
  shortest_chain(@web.without(absent), from, to)
}

// A circle is named after whoever has the most friends in it.
pub fn Gathering.title_of(self, members: [Guest]) -> Text {
  heart = members.min_by(guest => -Int(@web.friends[guest].count(friend => members.has(friend))))
  "{@names[heart else panic("a circle is empty")]}’s circle"
}

const most_bridges = 4

// Of the guests who aren't indispensable, the few whose links to other circles carry the most
// routes.
pub fn Gathering.bridges(self, circles: Partition) -> List<Guest> {
  var ranked = List<(Int, Guest)>()
  for guest, row in routes_by_link(@web, everyone(@web.size())) {
    var crossing = 0.0
    for position, friend in @web.friends[guest] {
      if not circles.holds(Link { a: guest, b: friend }) { crossing += row[position] }
    }

    // Thousandths are compared, so that rounding doesn't decide a tie.
    if crossing > 0.0 and not @indispensable.has(guest) {
      ranked.push((-(crossing * 1000.0).round().to_int_clamped(), guest))
    }
  }

  ranked.sort()
  ranked.truncate(most_bridges)
  ranked.map(((_, guest)) => guest)
}

// What becomes of those who were connected to a guest, once that guest is gone. The largest group
// is said to stay, and any others drift from it, largest first.
pub data Absence { guest: Guest, staying: List<Guest>, drifting: List<List<Guest>> }

spec fn Absence.groups(self) -> [List<Guest>] {
  if @staying.is_empty() { [] } else { [@staying] + @drifting }
}

// These all keep in touch with one another, and with nobody else. None is listed twice.
spec fn is_island(web: Web, members: [Guest]) -> Bool {
  (every i in 1..members.size { members[i - 1] < members[i] }) and every a in members {
    a < web.size() and every b in 0..web.size() { members.has(b) == are_connected(web, a, b) }
  }
}

spec fn are_left_behind(web: Web, guest: Guest, groups: [List<Guest>]) -> Bool {
  are_islands = every members in groups {
    is_island(web.without(guest), members) and any member in members { web.knows(guest, member) }
  }

  hold_those_connected = every other in 0..web.size() {
    (any members in groups { members.has(other) })
      == (other != guest and are_connected(web, other, guest))
  }

  are_apart = every later in 0..groups.size {
    every earlier in 0..later {
      every member in groups[earlier] { not groups[later].has(member) }
    }
  }

  are_largest_first = every i in 1..groups.size { groups[i - 1].size >= groups[i].size }
  are_islands and hold_those_connected and are_apart and are_largest_first
}

pub fn Gathering.absence_of(self, guest: Guest) -> Absence {
  require guest < @web.size()
  claim never panics
  claim terminates
  claim result.guest == guest and are_left_behind(@web, guest, result.groups())

  // The gold marks and the lifting never disagree.
  claim result.drifting.is_empty() == not @indispensable.has(guest)

  groups = groups_left_by(@web, guest)
  proof two_groups_are_separated(@web, guest, groups)
  if groups.is_empty() { return Absence { guest, staying: [], drifting: [] } }
  Absence { guest, staying: groups[0], drifting: groups[1..] }
}

fn groups_left_by(web: Web, guest: Guest) -> List<List<Guest>> {
  proved require guest < web.size()
  claim are_left_behind(web, guest, result)

  islands = islands_of(web.without(guest))
  prove every other in 0..web.size() {
    (other != guest and are_connected(web, other, guest))
      == any member in islands.groups[islands.group_of[other]] { web.knows(guest, member) }
  } by {
    connected_through_a_friend(web, guest, other)
  }

  islands.groups
    .filter(members => members.any(member => web.knows(guest, member)))
    .sorted_by(members => -Int(members.size))
}

pub fn Absence.cut_off(self) -> Int {
  claim result == @drifting.flat_map(members => members).size

  @drifting.sum(members => Int(members.size))
}
