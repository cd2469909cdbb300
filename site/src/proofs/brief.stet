// Lemmas that turn a chain of positions into one of names, and back.
part of brief

spec fn those_present(found: Gathering, lifted: Guest?) -> Web {
  if lifted is some(guest) { found.web.without(guest) } else { found.web }
}

spec fn position_of(found: Gathering, name: Text) -> Guest {
  claim if found.party.has(name) { result < found.names.size and found.names[result] == name }

  found.names.find(name) else 0
}

spec fn as_positions(found: Gathering, chain: [Text]) -> [Guest] {
  chain.map(name => position_of(found, name))
}

proof fn chain_in_names(found: Gathering, lifted: Guest?, chain: [Guest], from: Guest, to: Guest) {
  require from < found.names.size and to < found.names.size
  require is_chain(those_present(found, lifted), chain, from, to)
  claim every guest in chain { guest < found.names.size }
  claim introduces(
    found.party,
    name_of(found, lifted),
    as_names(found, chain),
    found.names[from],
    found.names[to],
  )
}

proof fn chain_in_positions(
  found: Gathering,
  lifted: Guest?,
  chain: [Text],
  from: Guest,
  to: Guest,
) {
  require from < found.names.size and to < found.names.size
  require introduces(found.party, name_of(found, lifted), chain, found.names[from], found.names[to])
  claim is_chain(those_present(found, lifted), as_positions(found, chain), from, to)
}
