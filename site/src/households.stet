// A household is the guests who are joined through ties. A guest with no tie is a household of one.
import ./party { Party }
import ./plan { Plan }

// No tie leads out of this group, so it's made of whole households.
pub spec fn is_closed(party: Party, group: Set<Text>) -> Bool {
  every tie in party.ties { group.has(tie.first) == group.has(tie.second) }
}

// No group of whole households has just some of these.
spec fn are_inseparable(party: Party, name: Str, members: Set<Text>) -> Bool {
  every group: Set<Text> {
    if is_closed(party, group) {
      every member in members { group.has(member) == group.has(name) }
    }
  }
}

spec fn sit_together(party: Party, name: Str, members: Set<Text>) -> Bool {
  every plan: Plan {
    if plan.suits(party) {
      every member in members { plan.places.get(member) == plan.places.get(name) }
    }
  }
}

pub fn household_of(party: Party, name: Str) -> Set<Text> {
  claim result.has(name) and is_closed(party, result) and are_inseparable(party, name, result)
  claim every member in result { member == name or party.has(member) }
  claim sit_together(party, name, result)

  var members = Set<Text>()
  members.add(name)
  loop {
    leading_out = party.ties.filter(tie => members.has(tie.first) != members.has(tie.second))
    if leading_out.is_empty() { return members }
    for tie in leading_out {
      members.add(tie.first)
      members.add(tie.second)
    }
  }
}

// All of a party's households. They, and the members of each, go by the alphabet.
pub data Households { members: List<List<Text>>, number_of: Map<Text, Size> }

pub fn Households.new(party: Party) -> Households {
  var members = List<List<Text>>(), number_of = Map<Text, Size>()
  for name in party.names() {
    if not number_of.has(name) {
      for member in household_of(party, name) { number_of[member] = members.size }
      members.push([])
    }

    members[number_of[name]].push(name)
  }

  Households { members, number_of }
}
