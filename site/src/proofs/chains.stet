// Lemmas about chains, and about being connected.
part of chains

// Going back from the chain's end, each guest is at most one step further than the last.
pub proof fn no_chain_is_shorter(
  web: Web,
  distances: [Distance],
  chain: [Guest],
  from: Guest,
  origin: Guest,
) {
  require are_distances(web, origin, distances) and is_chain(web, chain, from, origin)
  claim from < web.size() and is_within(distances[from], chain.size - 1)

  if chain.size > 1 {
    no_chain_is_shorter(web, distances, chain[1..], chain[1], origin)
  }
}

pub proof fn route_connects(web: Web, route: Route, a: Guest, b: Guest) {
  require is_chain(web, route.guests, a, b)
  claim are_connected(web, a, b)
}

pub proof fn friend_connects(web: Web, a: Guest, friend: Guest, b: Guest) {
  require web.knows(a, friend) and are_connected(web, friend, b)
  claim are_connected(web, a, b)

  prove every route: Route {
    if is_chain(web, route.guests, friend, b) { are_connected(web, a, b) }
  } by {
    route_connects(web, Route { guests: [a] + route.guests }, a, b)
  }
}

pub proof fn connects_through(web: Web, a: Guest, via: Guest, b: Guest) {
  require are_connected(web, a, via) and are_connected(web, via, b)
  claim are_connected(web, a, b)

  prove every first: Route, second: Route {
    if is_chain(web, first.guests, a, via) and is_chain(web, second.guests, via, b) {
      are_connected(web, a, b)
    }
  } by {
    route_connects(web, Route { guests: first.guests + second.guests[1..] }, a, b)
  }
}

pub proof fn connects_both_ways(web: Web, a: Guest, b: Guest) {
  require are_connected(web, a, b)
  claim are_connected(web, b, a)

  prove every route: Route {
    if is_chain(web, route.guests, a, b) { are_connected(web, b, a) }
  } by {
    route_connects(web, Route { guests: route.guests.reversed() }, b, a)
  }
}

pub proof fn reached_means_connected(web: Web, origin: Guest, distances: [Distance], guest: Guest) {
  require are_distances(web, origin, distances) and guest < web.size()
  claim (distances[guest] is not none) == are_connected(web, guest, origin)
  decreases distances[guest] else 0

  prove every route: Route {
    if is_chain(web, route.guests, guest, origin) { distances[guest] is not none }
  } by {
    no_chain_is_shorter(web, distances, route.guests, guest, origin)
  }

  steps = distances[guest] else return
  if guest == origin {
    route_connects(web, Route { guests: [guest] }, guest, origin)
  } else if web.friends[guest].first_where(friend => distances[friend] == steps - 1)
      is some(nearer) {
    reached_means_connected(web, origin, distances, nearer)
    friend_connects(web, guest, nearer, origin)
  }
}

pub proof fn reaches_whole_island(
  web: Web,
  origin: Guest,
  distances: [Distance],
  a: Guest,
  b: Guest,
) {
  require are_distances(web, origin, distances)
  require a < web.size() and b < web.size() and distances[a] is not none
  claim are_connected(web, a, b) == (distances[b] is not none)
  claim are_connected(web, b, a) == (distances[b] is not none)

  reached_means_connected(web, origin, distances, a)
  reached_means_connected(web, origin, distances, b)
  if are_connected(web, a, b) { connects_both_ways(web, a, b) }
  if are_connected(web, b, a) { connects_through(web, b, a, origin) }
}
