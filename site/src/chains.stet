// Chains of introductions: the shortest way from one guest to another, from friend to friend.
import ./web { Guest, Web }

part proofs/chains

// Each guest in it knows the next.
pub spec fn is_chain(web: Web, chain: [Guest], from: Guest, to: Guest) -> Bool {
  chain.size > 0
    and chain[0] == from
    and chain[chain.size - 1] == to
    and every i in 1..chain.size { web.knows(chain[i - 1], chain[i]) }
}

// A list of any length at all, so that two of them can always be joined.
pub spec data Route { guests: List<Guest> }

pub spec fn are_connected(web: Web, from: Guest, to: Guest) -> Bool {
  any route: Route { is_chain(web, route.guests, from, to) }
}

// A number of introductions, or none if no number would do.
pub type Distance = Int?

spec fn is_within(distance: Distance, limit: Int) -> Bool {
  distance is some(steps) and 0 <= steps <= limit
}

// Everyone who was reached, apart from the origin, has a friend who's one step nearer.
spec fn leads_back(web: Web, origin: Guest, distances: [Distance]) -> Bool {
  distances.size == web.size()
    and origin < web.size()
    and distances[origin] == 0
    and every guest in 0..web.size() {
      if guest != origin and distances[guest] is some(steps) {
        steps > 0 and any friend in web.friends[guest] { distances[friend] == steps - 1 }
      }
    }
}

// No friend of this guest's is more than one step further on.
spec fn is_explored(web: Web, distances: [Distance], guest: Guest) -> Bool {
  require guest < web.size() == distances.size

  if distances[guest] is some(steps) {
    every friend in web.friends[guest] { is_within(distances[friend], steps + 1) }
  } else {
    true
  }
}

pub spec fn are_distances(web: Web, origin: Guest, distances: [Distance]) -> Bool {
  leads_back(web, origin, distances)
    and every guest in 0..web.size() { is_explored(web, distances, guest) }
}

spec fn count_unreached(distances: [Distance]) -> Int {
  distances.count(distance => distance is none)
}

// A breadth-first search, which meets the origin's friends, then their friends, and so on.
pub fn distances_from(web: Web, origin: Guest) -> List<Distance> {
  require origin < web.size()
  claim are_distances(web, origin, result)
  claim never panics
  claim terminates

  var distances = List<Distance>.filled(web.size(), none)
  distances[origin] = 0
  var wave: List<Guest> = [origin], steps = 0
  while not wave.is_empty() {
    invariant steps >= 0 and leads_back(web, origin, distances)
    invariant every guest in wave { guest < web.size() and distances[guest] == steps }
    invariant every distance in distances { distance is none or is_within(distance, steps) }
    invariant every guest in 0..web.size() { wave.has(guest) or is_explored(web, distances, guest) }

    // Each wave reaches someone new, so there are no more waves than guests.
    invariant wave.is_empty() or steps + count_unreached(distances) <= web.size()
    decreases web.size() + 1 - steps

    wave = next_wave(web, wave, edit distances, steps + 1)
    steps += 1
  }

  distances
}

// Finds the friends of a wave of guests who hadn't been reached yet, and gives them this distance.
fn next_wave(web: Web, wave: [Guest], edit distances: List<Distance>, steps: Int) -> List<Guest> {
  proved require distances.size == web.size() and every guest in wave { guest < web.size() }
  claim distances.size == web.size() and every guest in result { guest < web.size() }
  claim count_unreached(distances) + result.size == count_unreached(old distances)
  claim every guest in 0..web.size() {
    distances[guest] == if result.has(guest) { some(steps) } else { (old distances)[guest] }
  }

  claim every guest in 0..web.size() {
    result.has(guest)
      == ((old distances)[guest] is none and any friend in wave { web.knows(friend, guest) })
  }

  var reached = List<Guest>()
  for guest in wave.flat_map(friend => web.friends[friend]) {
    if distances[guest] is none {
      distances[guest] = steps
      reached.push(guest)
    }
  }

  reached
}

// The chain has both its ends in it. Of several that are as short, it's the first in the alphabet.
pub fn shortest_chain(web: Web, from: Guest, to: Guest) -> List<Guest>? {
  require from < web.size() and to < web.size()
  claim never panics
  claim terminates
  claim (result is none) == not are_connected(web, from, to)
  claim if result is some(chain) { is_chain(web, chain, from, to) }
  claim if result is some(chain) {
    every other: [Guest] {
      if is_chain(web, other, from, to) { chain.size <= other.size }
    }
  }

  distances = distances_from(web, to)
  prove every other: [Guest] {
    if is_chain(web, other, from, to) { is_within(distances[from], other.size - 1) }
  } by {
    no_chain_is_shorter(web, distances, other, from, to)
  }

  proof reached_means_connected(web, to, distances, from)
  if distances[from] is none { return none }
  walk_back(web, distances, from, to)
}

fn walk_back(web: Web, distances: [Distance], from: Guest, origin: Guest) -> List<Guest> {
  proved require are_distances(web, origin, distances)
  proved require from < web.size() and distances[from] is not none
  claim is_chain(web, result, from, origin) and distances[from] == result.size - 1

  var chain: List<Guest> = [from], guest = from
  while distances[guest] is some(steps) and steps > 0 {
    invariant guest < web.size() and is_chain(web, chain, from, guest)
    invariant distances[guest] is some(left) and distances[from] == left + chain.size - 1
    decreases distances[guest] else 0

    guest = web.friends[guest].first_where(friend => distances[friend] == steps - 1) else never
    chain.push(guest)
  }

  chain
}
