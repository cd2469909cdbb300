// Seat everyone. The search only proposes, and the plan's own rules seat each household.
import ./draft { Unit }
import ./households { Households, household_of }
import ./party { Party }
import ./plan { Place, Plan }
import ./search { propose }

pub spec fn keeps_pins(before: Plan, after: Plan) -> Bool {
  identical(after.tables, before.tables) and every name: Text {
    before.is_pinned(name) == after.is_pinned(name)
      and if before.is_pinned(name) { after.places.get(name) == before.places.get(name) }
  }
}

pub fn seat_everyone(edit plan: Plan, party: Party) {
  proved require plan.suits(party)
  claim plan.suits(party) and keeps_pins(old plan, plan)

  plan.unseat_unpinned()
  (households, ids) = (Households(party), plan.table_ids())
  proposal = propose(units_of(party, households, plan), ids.map(id => Int(plan.tables[id])))
  for name in party.names() {
    invariant plan.suits(party) and keeps_pins(old plan, plan)

    table = proposal[households.number_of[name]] else continue
    household = household_of(party, name)
    if household.any(member => plan.places.has(member)) { continue }
    if not plan.seat(household, Place { table: ids[table] }) {
      panic("the search overfilled a table")
    }
  }
}

// Nothing in these depends on the order in which the list was entered.
fn units_of(party: Party, households: Households, pins: Plan) -> List<Unit> {
  var counts = List.filled(households.members.size, Map<Size, Int>())
  for pair in party.friendships {
    (a, b) = (households.number_of[pair.first], households.number_of[pair.second])
    counts[a].increment(b)
    if a != b { counts[b].increment(a) }
  }

  ids = pins.table_ids()
  List.filled_by(counts.size, who => Unit {
    size: households.members[who].size,
    inner_friendships: counts[who].get(who) else 0,
    friends: counts[who]
      .map((other, count) => (other, count))
      .filter(((other, _)) => other != who)
      .sorted(),
    pinned_at: pins.table_of(households.members[who][0]).map(id => ids.find(id) else never),
  })
}
