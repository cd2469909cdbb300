// Why it's enough to look at a guest's own friends. The distances here are from `origin`, in the
// web without the guest.
part of indispensable

proof fn stranded_friend_is_separated(
  web: Web,
  guest: Guest,
  origin: Guest,
  distances: [Distance],
  stranded: Guest,
) {
  require are_distances(web.without(guest), origin, distances)
  require web.knows(guest, origin) and web.knows(guest, stranded) and distances[stranded] is none
  claim separates(web, guest, stranded, origin)

  chains.route_connects(web, Route { guests: [stranded, guest, origin] }, stranded, origin)

  chains.reached_means_connected(web.without(guest), origin, distances, stranded)
}

pub proof fn nobody_is_separated(web: Web, guest: Guest, origin: Guest) {
  require guest < web.size()
  require every friend in web.friends[guest] { are_connected(web.without(guest), friend, origin) }
  claim every a: Guest, b: Guest { not separates(web, guest, a, b) }

  prove every a: Guest, b: Guest, route: Route {
    if a != guest and b != guest and is_chain(web, route.guests, a, b) {
      are_connected(web.without(guest), a, b)
    }
  } by {
    goes_around(web, guest, origin, route.guests, a, b)
  }
}

// Wherever a chain meets the guest, it can go by way of the origin instead.
proof fn goes_around(web: Web, guest: Guest, origin: Guest, chain: [Guest], a: Guest, b: Guest) {
  require guest < web.size()
  require every friend in web.friends[guest] { are_connected(web.without(guest), friend, origin) }
  require is_chain(web, chain, a, b) and b != guest
  claim are_connected(web.without(guest), if a == guest { origin } else { a }, b)

  rest = web.without(guest)
  if chain.size == 1 { return }

  next = chain[1]
  goes_around(web, guest, origin, chain[1..], next, b)
  if a == guest {
    // The next guest is one of the absent guest's friends, so the origin reaches them.
    chains.connects_both_ways(rest, next, origin)

    // From there, the rest of the chain leads on to its end.
    chains.connects_through(rest, origin, next, b)
  } else if next == guest {
    chains.connects_through(rest, a, origin, b)
  } else {
    chains.friend_connects(rest, a, next, b)
  }
}
