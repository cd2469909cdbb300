// Lemmas about the groups that a guest leaves behind.
part of gathering

spec fn reaches_a_friend(web: Web, guest: Guest, other: Guest) -> Bool {
  any friend: Guest {
    web.knows(guest, friend) and are_connected(web.without(guest), other, friend)
  }
}

// Just before a chain first meets the guest, it's at one of their friends.
proof fn chain_meets_a_friend(web: Web, guest: Guest, other: Guest, chain: [Guest]) {
  require other != guest and is_chain(web, chain, other, guest)
  claim reaches_a_friend(web, guest, other)

  rest = web.without(guest)
  next = chain[1]
  if next == guest {
    chains.route_connects(rest, Route { guests: [other] }, other, other)
    return
  }

  chain_meets_a_friend(web, guest, next, chain[1..])
  prove every friend: Guest {
    if are_connected(rest, next, friend) { are_connected(rest, other, friend) }
  } by {
    chains.friend_connects(rest, other, next, friend)
  }
}

proof fn connected_through_a_friend(web: Web, guest: Guest, other: Guest) {
  claim (other != guest and are_connected(web, other, guest)) == reaches_a_friend(web, guest, other)

  prove every route: Route {
    if other != guest and is_chain(web, route.guests, other, guest) {
      reaches_a_friend(web, guest, other)
    }
  } by {
    chain_meets_a_friend(web, guest, other, route.guests)
  }

  prove every route: Route, friend: Guest {
    if web.knows(guest, friend) and is_chain(web.without(guest), route.guests, other, friend) {
      other != guest and are_connected(web, other, guest)
    }
  } by {
    prove route.guests.size == 1 or web.without(guest).knows(route.guests[0], route.guests[1])
    chains.route_connects(web, Route { guests: route.guests + [guest] }, other, guest)
  }
}

proof fn two_groups_are_separated(web: Web, guest: Guest, groups: [List<Guest>]) {
  require guest < web.size() and are_left_behind(web, guest, groups)
  claim (groups.size > 1) == any a: Guest, b: Guest { separates(web, guest, a, b) }

  if groups.size > 1 {
    a = groups[0].first_where(member => web.knows(guest, member)) else return
    b = groups[1].first_where(member => web.knows(guest, member)) else return
    chains.route_connects(web, Route { guests: [a, guest, b] }, a, b)
    prove separates(web, guest, a, b)
  } else {
    prove every friend in web.friends[guest] { groups.size == 1 and groups[0].has(friend) } by {
      chains.route_connects(web, Route { guests: [friend, guest] }, friend, guest)
    }

    indispensable.nobody_is_separated(web, guest, web.friends[guest].first() else guest)
  }
}
