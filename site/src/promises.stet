// What must never happen to the hosts, put from their side. Each of these follows a party all the
// way from the list to an answer, so it would catch two modules whose own claims didn't fit
// together.
import ./chains { shortest_chain }
import ./indispensable { is_indispensable }
import ./party { Party }
import ./web { Guest, Web }

pub proof fn nobody_is_asked_to_introduce_a_stranger(
  party: Party,
  names: [Text],
  from: Guest,
  to: Guest,
) {
  require from < names.size and to < names.size
  claim if shortest_chain(Web(party, names), from, to) is some(chain) {
    every i in 1..chain.size { party.are_friends(names[chain[i - 1]], names[chain[i]]) }
  }
}

pub proof fn no_chain_relies_on_an_absent_guest(web: Web, absent: Guest, from: Guest, to: Guest) {
  require from < web.size() and to < web.size() and from != to
  claim if shortest_chain(web.without(absent), from, to) is some(chain) { not chain.has(absent) }
}

pub proof fn friends_are_never_given_a_go_between(web: Web, from: Guest, to: Guest) {
  require web.knows(from, to)
  claim shortest_chain(web, from, to) == some([from, to])
}

pub proof fn a_guest_with_one_friend_is_never_indispensable(web: Web, guest: Guest) {
  require guest < web.size() and web.friends[guest].size <= 1
  claim not is_indispensable(web, guest)
}
