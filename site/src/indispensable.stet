// The guests without whom others would lose touch.
import ./chains { Distance, Route, are_connected, are_distances, distances_from, is_chain }
import ./web { Guest, Web }

part proofs/indispensable

// The brief's rule: removing the guest disconnects two other people who were connected before.
pub spec fn separates(web: Web, guest: Guest, a: Guest, b: Guest) -> Bool {
  a != guest
    and b != guest
    and are_connected(web, a, b)
    and not are_connected(web.without(guest), a, b)
}

// A chain through a guest comes from one of their friends and goes on to another. So it's enough to
// ask whether their friends can all still reach one another.
pub fn is_indispensable(web: Web, guest: Guest) -> Bool {
  require guest < web.size()
  claim never panics
  claim terminates
  claim result == any a: Guest, b: Guest { separates(web, guest, a, b) }

  rest = web.without(guest)
  friends = web.friends[guest]
  origin = friends.first() else guest
  distances = distances_from(rest, origin)
  if friends.first_where(friend => distances[friend] is none) is some(stranded) {
    proof stranded_friend_is_separated(web, guest, origin, distances, stranded)
    return true
  }

  prove every friend in friends { are_connected(rest, friend, origin) } by {
    chains.reached_means_connected(rest, origin, distances, friend)
  }

  proof nobody_is_separated(web, guest, origin)
  false
}
