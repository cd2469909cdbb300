// The brief's three rules, in terms of the names and friendships that the hosts entered. The
// searches' own claims are about positions in a web, and these tie their answers to the list.
import ./chains { Route, are_connected, is_chain }
import ./gathering { Gathering }
import ./indispensable { separates }
import ./party { Party }
import ./web { Guest, Web }

part proofs/brief

// Each name in the chain is a friend of the next, and no step needs whoever is absent.
pub spec fn introduces(party: Party, absent: Text?, chain: [Text], from: Text, to: Text) -> Bool {
  chain.size > 0 and chain[0] == from and chain[chain.size - 1] == to and every i in 1..chain.size {
    party.are_friends(chain[i - 1], chain[i]) and absent != chain[i - 1] and absent != chain[i]
  }
}

pub spec fn name_of(found: Gathering, lifted: Guest?) -> Text? {
  if lifted is some(guest) and guest < found.names.size { some(found.names[guest]) } else { none }
}

pub spec fn as_names(found: Gathering, chain: [Guest]) -> [Text] {
  chain.map(guest => name_of(found, guest) else "")
}

pub proof fn a_chain_uses_only_entered_friendships(
  found: Gathering,
  lifted: Guest?,
  from: Guest,
  to: Guest,
) {
  require from < found.names.size and to < found.names.size
  claim if found.chain(from, to, lifted) is some(chain) {
    (every guest in chain { guest < found.names.size })
      and introduces(
        found.party,
        name_of(found, lifted),
        as_names(found, chain),
        found.names[from],
        found.names[to],
      )
  }

  if found.chain(from, to, lifted) is some(chain) { chain_in_names(found, lifted, chain, from, to) }
}

// If there's any way at all, a chain is given, and it's no longer.
pub proof fn a_chain_has_the_fewest_steps(
  found: Gathering,
  lifted: Guest?,
  from: Guest,
  to: Guest,
  other: [Text],
) {
  require from < found.names.size and to < found.names.size
  require introduces(found.party, name_of(found, lifted), other, found.names[from], found.names[to])
  claim found.chain(from, to, lifted) is some(chain) and chain.size <= other.size

  chain_in_positions(found, lifted, other, from, to)
}
