// A plus-one is a newcomer who comes with someone already on the list. They join that guest as any
// household's new member does, but never at the cost of a seat. No table may be overfull and no
// household split, so an edit whose plus-ones don't fit is refused.
import ./following { follow, splits_no_tie }
import ./households { household_of }
import ./party { Party }
import ./plan { Plan }

// There's no table if the plus-ones come with guests who sit apart.
pub data NoSeat { plus_ones: List<Text>, table_number: Int? }

// The list and its plan, on one side of an edit.
pub data Seating { party: read Party, plan: read Plan }

// No two guests who were already on the list are newly tied.
pub spec fn ties_only_newcomers(before: Party, after: Party) -> Bool {
  every a: Text, b: Text {
    if after.are_tied(a, b) and before.has(a) and before.has(b) { before.are_tied(a, b) }
  }
}

pub spec fn keeps_tables(before: Plan, after: Plan, party: Party) -> Bool {
  every name: Text {
    if party.has(name) and before.places.has(name) { after.table_of(name) == before.table_of(name) }
  }
}

// Fails if the edit has unseated a guest who'd have kept their table but for its newcomers.
pub fn check_plus_ones(before: Seating, after: Seating) {
  proved require before.plan.suits(before.party)
  claim if succeeds
      and ties_only_newcomers(before.party, after.party)
      and (any name: Text { after.party.has(name) and not before.party.has(name) }) {
    keeps_tables(before.plan, after.plan, after.party)
  }

  claim if fails {
    any name: Text { after.party.has(name) and not before.party.has(name) }
  }

  unseated = before.plan.places.keys().filter(
    name => after.party.has(name) and after.plan.table_of(name) != before.plan.table_of(name)
  )
  if unseated.is_empty() { return }

  newcomers = after.party.names_missing_from(before.party)
  if newcomers.is_empty() { return }
  prove after.party.has(newcomers[0]) and not before.party.has(newcomers[0])
  var others = copy after.party, plan_for_others = copy before.plan
  for done, name in newcomers {
    invariant every x: Text {
      others.has(x) == (after.party.has(x) and not newcomers[..done].has(x))
    }

    invariant every x: Text, y: Text {
      if others.are_tied(x, y) { after.party.are_tied(x, y) }
    }

    others.remove(name)
  }

  prove every tie in others.ties { others.are_tied(tie.first, tie.second) }
  prove every a: Text, b: Text {
    if before.party.are_tied(a, b) { before.plan.places.get(a) == before.plan.places.get(b) }
  }

  prove if ties_only_newcomers(before.party, after.party) { splits_no_tie(before.plan, others) }
  follow(edit plan_for_others, others)
  displaced = unseated.filter(name => plan_for_others.table_of(name) == before.plan.table_of(name))
  if displaced.min() is some(guest) { fail explain(before.plan, after.party, newcomers, guest) }
}

fn explain(plan: Plan, party: Party, newcomers: [Text], displaced: Str) -> NoSeat {
  table = plan.places[displaced].table
  household = household_of(party, displaced)
  if household.any(member => plan.table_of(member) is some(other) and other != table) {
    return NoSeat { plus_ones: newcomers.filter(name => household.has(name)), table_number: none }
  }

  NoSeat {
    plus_ones: newcomers.filter(
      name => household_of(party, name).any(member => plan.table_of(member) == table)
    ),
    table_number: (plan.table_ids().find(table) else never) + 1,
  }
}
