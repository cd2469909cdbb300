// How the plan follows a change to the list.
import ./households { household_of, is_closed }
import ./party { Party }
import ./plan { Place, Plan }

// A household that has formed or grown, and the place where its seated members were.
data Wish { household: Set<Text>, place: Place, newcomers: Int }

// It's none unless those who are seated share a table.
fn wish_of(plan: Plan, household: Set<Text>) -> Wish? {
  claim if result is some(wish) { identical(wish.household, household) }

  places = household.filter_map(name => plan.places.get(name))
  table = (try places.first()).table
  if places.any(place => place.table != table) { return none }
  place = Place { table, is_pinned: places.any(place => place.is_pinned) }
  Wish { household, place, newcomers: household.size - places.size }
}

// These are whole households, and the plan already has them all in one place, or all waiting.
pub spec fn is_settled(plan: Plan, party: Party, group: Set<Text>) -> Bool {
  is_closed(party, group) and every a in group {
    party.has(a) and every b in group { plan.places.get(a) == plan.places.get(b) }
  }
}

pub spec fn leaves_settled_alone(before: Plan, after: Plan, party: Party) -> Bool {
  every group: Set<Text> {
    if is_settled(before, party, group) {
      every name in group { after.places.get(name) == before.places.get(name) }
    }
  }
}

// These are whole households, and none of them was settled.
spec fn has_changed(before: Plan, party: Party, household: Set<Text>) -> Bool {
  is_closed(party, household) and every name in household {
    party.has(name)
      and every group: Set<Text> { not (is_settled(before, party, group) and group.has(name)) }
  }
}

pub spec fn splits_no_tie(plan: Plan, party: Party) -> Bool {
  every tie in party.ties { plan.places.get(tie.first) == plan.places.get(tie.second) }
}

pub spec fn moves_no_guest(before: Plan, after: Plan, party: Party) -> Bool {
  every name: Text {
    if party.has(name) { after.places.get(name) == before.places.get(name) }
  }
}

// Leavers free their seats. A household that has formed or grown joins its seated members if it
// can, and otherwise waits.
pub fn follow(edit plan: Plan, party: Party) {
  claim plan.suits(party) and leaves_settled_alone(old plan, plan, party)
  claim identical(plan.tables, old plan.tables)
  claim if (old plan).suits(party) {
    every name: Text { plan.places.get(name) == (old plan).places.get(name) }
  }

  claim if splits_no_tie(old plan, party) { moves_no_guest(old plan, plan, party) }

  if plan.suits(party) { return }
  plan.unseat(Set.of(plan.places.keys().filter(name => not party.has(name))))
  var wishes = List<Wish>()
  ties = party.ties.keys()
  for done, tie in ties {
    invariant every name, _ in plan.places { party.has(name) }
    invariant every earlier in ties[..done] {
      plan.places.get(earlier.first) == plan.places.get(earlier.second)
    }

    invariant leaves_settled_alone(old plan, plan, party)
    invariant every wish in wishes { has_changed(old plan, party, wish.household) }
    invariant if splits_no_tie(old plan, party) {
      wishes.is_empty() and moves_no_guest(old plan, plan, party)
    }

    if plan.places.get(tie.first) == plan.places.get(tie.second) { continue }
    household = household_of(party, tie.first)
    prove has_changed(old plan, party, household)
    if wish_of(plan, household) is some(wish) { wishes.push(wish) }
    plan.unseat(household)
  }

  for wish in in_turn(wishes, party) {
    invariant plan.suits(party) and leaves_settled_alone(old plan, plan, party)
    invariant if splits_no_tie(old plan, party) { moves_no_guest(old plan, plan, party) }

    _ = plan.seat(wish.household, wish.place)
  }
}

// Where they want the same seats, those who need fewest go first.
fn in_turn(wishes: [Wish], party: Party) -> List<Wish> {
  claim is_permutation(result, wishes)

  if wishes.size < 2 { return wishes }
  names = party.names()
  wishes.sorted_by(
    wish => (wish.newcomers, names.find_where(name => wish.household.has(name)) else never)
  )
}

// The guests who wait because their household formed or grew, where some of it was seated.
pub fn unseated_households(before: Plan, after: Plan, party: Party) -> List<Text> {
  var unseated = Set<Text>()
  for name, _ in before.places {
    if party.has(name) and not after.places.has(name) and not unseated.has(name) {
      unseated.add_all(household_of(party, name))
    }
  }

  if unseated.is_empty() { [] } else { party.names().filter(name => unseated.has(name)) }
}
