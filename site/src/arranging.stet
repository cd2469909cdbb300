// What the hosts can do to the plan.
import ./households { household_of }
import ./party { Party }
import ./plan { Place, Plan, Seats, TableId, has_moved }
import ./refusals { NoRoom, Refusal }
import ./seat_everyone { keeps_pins, seat_everyone }

// A name stands for that guest's whole household.
pub type Step =
  | add_table
  | remove_table(TableId)
  | set_seats(TableId, Seats)
  | set_all_seats(Seats)
  | move(Text, TableId)
  | swap(Text, Text)
  | unseat(Text)
  | pin(Text)
  | unpin(Text)
  | seat_everyone

pub fn arranged(before: Plan, party: Party, step: Step) -> Plan {
  proved require before.suits(party)
  claim if succeeds { result.suits(party) }
  claim if succeeds { does_just_that(before, result, party, step) }
  claim if step is :set_seats(_, seats) | :set_all_seats(seats) {
    succeeds and keeps_those_who_fit(before, result, seats)
  }

  var plan = copy before
  match step {
    :add_table => plan.add_table()
    :remove_table(id) => plan.remove_table(id)
    :set_seats(id, seats) => plan.set_seats(id, seats)
    :set_all_seats(seats) => for id in before.table_ids() {
      invariant keeps_those_who_fit(before, plan, seats)
      invariant every other: TableId { plan.count_at(other) <= before.count_at(other) }

      plan.set_seats(id, seats)
    }
    :move(name, id) => place(edit plan, party, name, pinned_at(id))
    :swap(a, b) => {
      place(edit plan, party, b, none)
      place(edit plan, party, a, pinned_at(before.table_of(b)))
      place(edit plan, party, b, pinned_at(before.table_of(a)))
    }
    :unseat(name) => place(edit plan, party, name, none)
    :pin(name) => place(edit plan, party, name, pinned_at(before.table_of(name)))
    :unpin(name) => place(edit plan, party, name, loose_at(before.table_of(name)))
    :seat_everyone => seat_everyone(edit plan, party)
  }

  plan
}

// The households that a step names go where they're put, and are pinned there. Nobody else moves.
spec fn does_just_that(before: Plan, after: Plan, party: Party, step: Step) -> Bool {
  match step {
    :move(name, table) =>
      has_moved(before, after, household_of(party, name), Place { table, is_pinned: true })
    :unseat(name) => has_moved(before, after, household_of(party, name), none)
    :swap(a, b) => every name: Text {
      after.places.get(name)
        == if household_of(party, b).has(name) {
          pinned_at(before.table_of(a))
        } else if household_of(party, a).has(name) {
          pinned_at(before.table_of(b))
        } else {
          before.places.get(name)
        }
    }
    :seat_everyone => keeps_pins(before, after)
    else => true
  }
}

// Whoever's table has no more guests than this keeps their seat and their pin.
spec fn keeps_those_who_fit(before: Plan, after: Plan, seats: Seats) -> Bool {
  every name, place in before.places {
    if before.count_at(place.table) <= seats { after.places.get(name) == place }
  }
}

fn pinned_at(id: TableId?) -> Place? { Place { table: try id, is_pinned: true } }

fn loose_at(id: TableId?) -> Place? { Place { table: try id } }

// Gives a guest's household this place, or has it wait.
fn place(edit plan: Plan, party: Party, name: Str, wanted: Place?) {
  proved require plan.suits(party)
  claim plan.suits(party)
  claim if succeeds { has_moved(old plan, plan, household_of(party, name), wanted) }

  if not party.has(name) { fail Refusal.gone(none) }
  household = household_of(party, name)
  spot = wanted else return plan.unseat(household)
  if plan.seat(household, spot) { return }
  fail Refusal.no_room(NoRoom {
    table_number: (plan.table_ids().find(spot.table) else fail Refusal.gone(none)) + 1,
    household: party.names().filter(guest => household.has(guest)),
    room: plan.room_for(household, spot.table),
  })
}
