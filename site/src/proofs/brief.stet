// Lemmas that turn a chain of positions into one of names, and back.
part of brief

spec fn those_present(found: Gathering, lifted: Guest?) -> Web {
  if lifted is some(guest) { found.web.without(guest) } else { found.web }
}

spec fn position_of(found: Gathering, name: Text) -> Guest {
  claim if found.party.has(name) { result < found.names.size and found.names[result] == name }

  found.names.find(name) else 0
}

spec fn as_positions(found: Gathering, chain: [Text]) -> [Guest] {
  chain.map(name => position_of(found, name))
}

proof fn chain_in_names(found: Gathering, lifted: Guest?, chain: [Guest], from: Guest, to: Guest) {
  require from < found.names.size and to < found.names.size
  require is_chain(those_present(found, lifted), chain, from, to)
  claim every guest in chain { guest < found.names.size }
  claim introduces(
    found.party,
    name_of(found, lifted),
    as_names(found, chain),
    found.names[from],
    found.names[to],
  )
}

proof fn chain_in_positions(
  found: Gathering,
  lifted: Guest?,
  chain: [Text],
  from: Guest,
  to: Guest,
) {
  require from < found.names.size and to < found.names.size
  require introduces(found.party, name_of(found, lifted), chain, found.names[from], found.names[to])
  claim is_chain(those_present(found, lifted), as_positions(found, chain), from, to)
}

proof fn way_keeps_in_touch(party: Party, absent: Text?, way: Introductions, a: Text, b: Text) {
  require way.could_be_typed() and introduces(party, absent, way.names, a, b)
  claim are_in_touch(party, absent, a, b)
}

proof fn in_touch_means_connected(found: Gathering, lifted: Guest?, a: Guest, b: Guest) {
  require a < found.names.size and b < found.names.size

  spec web = those_present(found, lifted)
  spec absent = name_of(found, lifted)
  spec from = found.names[a]
  spec to = found.names[b]
  claim are_in_touch(found.party, absent, from, to) == are_connected(web, a, b)

  prove every route: Route {
    if is_chain(web, route.guests, a, b) { are_in_touch(found.party, absent, from, to) }
  } by {
    chain_in_names(found, lifted, route.guests, a, b)
    way_keeps_in_touch(
      found.party,
      absent,
      Introductions { names: as_names(found, route.guests) },
      from,
      to,
    )
  }

  prove every way: Introductions {
    if way.could_be_typed() and introduces(found.party, absent, way.names, from, to) {
      are_connected(web, a, b)
    }
  } by {
    // The names along the way have positions in the web.
    chain_in_positions(found, lifted, way.names, a, b)

    // Those positions are the route that connects the two.
    chains.route_connects(web, Route { guests: as_positions(found, way.names) }, a, b)
  }
}

// Nobody is parted from themselves, so the chain between these two has a first step and a last.
proof fn separated_are_guests(web: Web, guest: Guest, a: Guest, b: Guest) {
  require separates(web, guest, a, b)
  claim a < web.size() and b < web.size()
}
