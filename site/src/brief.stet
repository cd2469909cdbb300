// The three rules of the brief, SPEC.md, in terms of the names and friendships that the hosts
// entered. The searches' own claims are about positions in a web, and these tie their answers to
// the list. Any other promise to the hosts goes in `promises`.
import ./chains { Route, are_connected, is_chain }
import ./gathering { Gathering }
import ./indispensable { separates }
import ./partition { Partition }
import ./party { Party }
import ./web { Guest, Web }

part proofs/brief

// Each name in the chain is a friend of the next, and no step needs whoever is absent.
pub spec fn introduces(party: Party, absent: Text?, chain: [Text], from: Text, to: Text) -> Bool {
  chain.size > 0 and chain[0] == from and chain[chain.size - 1] == to and every i in 1..chain.size {
    party.are_friends(chain[i - 1], chain[i]) and absent != chain[i - 1] and absent != chain[i]
  }
}

pub spec fn name_of(found: Gathering, lifted: Guest?) -> Text? {
  if lifted is some(guest) and guest < found.names.size { some(found.names[guest]) } else { none }
}

pub spec fn as_names(found: Gathering, chain: [Guest]) -> [Text] {
  chain.map(guest => name_of(found, guest) else "")
}

pub proof fn a_chain_uses_only_entered_friendships(
  found: Gathering,
  lifted: Guest?,
  from: Guest,
  to: Guest,
) {
  require from < found.names.size and to < found.names.size
  claim if found.chain(from, to, lifted) is some(chain) {
    (every guest in chain { guest < found.names.size })
      and introduces(
        found.party,
        name_of(found, lifted),
        as_names(found, chain),
        found.names[from],
        found.names[to],
      )
  }

  if found.chain(from, to, lifted) is some(chain) { chain_in_names(found, lifted, chain, from, to) }
}

// If there's any way at all, a chain is given, and it's no longer.
pub proof fn a_chain_has_the_fewest_steps(
  found: Gathering,
  lifted: Guest?,
  from: Guest,
  to: Guest,
  other: [Text],
) {
  require from < found.names.size and to < found.names.size
  require introduces(found.party, name_of(found, lifted), other, found.names[from], found.names[to])
  claim found.chain(from, to, lifted) is some(chain) and chain.size <= other.size

  chain_in_positions(found, lifted, other, from, to)
}

spec fn belongs_to(found: Gathering, circles: Partition, circle: Int, name: Text) -> Bool {
  0 <= circle < circles.count()
    and any guest in circles.groups[circle] { name_of(found, guest) == name }
}

pub proof fn each_guest_is_in_exactly_one_circle(found: Gathering, stage: Size, name: Text) {
  require stage < found.cutting.stages.size and found.party.has(name)

  spec circles = found.cutting.stages[stage].circles
  claim any own in 0..circles.count() {
    every circle in 0..circles.count() {
      belongs_to(found, circles, circle, name) == (circle == own)
    }
  }

  prove every circle in 0..circles.count() {
    belongs_to(found, circles, circle, name)
      == (circle == circles.group_of[position_of(found, name)])
  }
}

// A list of any length at all, as a Route is.
pub spec data Introductions { names: List<Text> }

// A proof's text may be of any length too, but no guest's name is longer than memory can hold.
pub spec fn Introductions.could_be_typed(self) -> Bool {
  every name in @names { name.size <= Size.max_items() }
}

pub spec fn are_in_touch(party: Party, absent: Text?, a: Text, b: Text) -> Bool {
  any way: Introductions {
    way.could_be_typed() and introduces(party, absent, way.names, a, b)
  }
}

pub spec fn holds_together(party: Party, name: Text, a: Text, b: Text) -> Bool {
  a != name
    and b != name
    and are_in_touch(party, none, a, b)
    and not are_in_touch(party, name, a, b)
}

pub proof fn a_guest_is_marked_just_if_two_others_need_them(found: Gathering, guest: Guest) {
  require guest < found.names.size

  spec name = found.names[guest]
  claim found.indispensable.has(guest)
    == any a: Text, b: Text { holds_together(found.party, name, a, b) }

  prove every a: Guest, b: Guest {
    if separates(found.web, guest, a, b) {
      a < found.names.size
        and b < found.names.size
        and holds_together(found.party, name, found.names[a], found.names[b])
    }
  } by {
    separated_are_guests(found.web, guest, a, b)
    in_touch_means_connected(found, none, a, b)
    in_touch_means_connected(found, guest, a, b)
  }

  prove every a: Text, b: Text {
    if holds_together(found.party, name, a, b) {
      separates(found.web, guest, position_of(found, a), position_of(found, b))
    }
  } by {
    in_touch_means_connected(found, none, position_of(found, a), position_of(found, b))
    in_touch_means_connected(found, guest, position_of(found, a), position_of(found, b))
  }
}
