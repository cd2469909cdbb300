// A plus-one is a newcomer who comes with someone already on the list. They join that guest as any
// household's new member does, but never at the cost of a seat. No table may be overfull and no
// household split, so an edit whose plus-ones don't fit is refused.
import ./following { follow }
import ./households { household_of }
import ./party { Party }
import ./plan { Plan }

// There's no table if the plus-ones come with guests who sit apart.
pub data NoSeat { plus_ones: List<Text>, table_number: Int? }

// The list and its plan, on one side of an edit.
pub data Seating { party: read Party, plan: read Plan }

// Fails if the edit has unseated a guest who'd have kept their table but for its newcomers.
pub fn check_plus_ones(before: Seating, after: Seating) {
  unseated = before.plan.places.keys().filter(
    name => after.party.has(name) and after.plan.table_of(name) != before.plan.table_of(name)
  )
  if unseated.is_empty() { return }

  newcomers = after.party.names_missing_from(before.party)
  var others = copy after.party, plan_for_others = copy before.plan
  for name in newcomers { others.remove(name) }
  follow(edit plan_for_others, others)
  displaced = unseated.filter(name => plan_for_others.table_of(name) == before.plan.table_of(name))
  if displaced.min() is some(guest) { fail explain(before.plan, after.party, newcomers, guest) }
}

fn explain(plan: Plan, party: Party, newcomers: [Text], displaced: Str) -> NoSeat {
  table = plan.places[displaced].table
  household = household_of(party, displaced)
  if household.any(member => plan.table_of(member) is some(other) and other != table) {
    return NoSeat { plus_ones: newcomers.filter(name => household.has(name)), table_number: none }
  }

  NoSeat {
    plus_ones: newcomers.filter(
      name => household_of(party, name).any(member => plan.table_of(member) == table)
    ),
    table_number: (plan.table_ids().find(table) else never) + 1,
  }
}
