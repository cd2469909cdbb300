// What must never happen to the hosts, put from their side. Two promises are about any web, and the
// rest are about any saved list and its plan.
//
// A new promise goes here, unless it's one of SPEC.md's rules, which are in `brief`. What just one
// function does is a claim on that function.
import ./card_edits { CardEdit }
import ./chains { shortest_chain }
import ./following
import ./households { household_of }
import ./indispensable { is_indispensable }
import ./party { Party }
import ./plus_one_seats { ties_only_newcomers }
import ./saved_list { SavedList }
import ./web { Guest, Web }

pub proof fn friends_are_never_given_a_go_between(web: Web, from: Guest, to: Guest) {
  require web.knows(from, to)
  claim shortest_chain(web, from, to) == some([from, to])
}

pub proof fn a_guest_with_one_friend_is_never_indispensable(web: Web, guest: Guest) {
  require guest < web.size() and web.friends[guest].size <= 1
  claim not is_indispensable(web, guest)
}

pub proof fn no_seated_guest_lacks_a_chair(list: SavedList) {
  spec plan = list.plan()
  claim every name, place in plan.places {
    list.party().has(name)
      and plan.tables.has(place.table)
      and plan.count_at(place.table) <= plan.tables[place.table]
  }
}

pub proof fn a_household_is_never_split(list: SavedList, name: Str) {
  spec places = list.plan().places
  claim every member in household_of(list.party(), name) { places.get(member) == places.get(name) }
}

pub proof fn seat_everyone_moves_no_pinned_guest(list: SavedList, name: Str) {
  require list.plan().is_pinned(name)
  claim if list.after(:seat_everyone) returns seated {
    seated.plan().places.get(name) == list.plan().places.get(name)
  }
}

pub proof fn an_edit_moves_no_guest_whose_household_is_unchanged(
  list: SavedList,
  edited: Party,
  is_sample: Bool,
  name: Str,
) {
  require edited.has(name) and household_of(edited, name) == household_of(list.party(), name)
  claim if list.edited_to(edited, is_sample) returns after {
    after.plan().places.get(name) == list.plan().places.get(name)
  }

  // The household was all in one place, so the edit finds it settled.
  a_household_is_never_split(list, name)
  prove following.is_settled(list.plan(), edited, household_of(edited, name))
}

pub proof fn a_card_moves_no_guest_whose_household_is_unchanged(
  list: SavedList,
  owner: Str,
  card_edit: CardEdit,
  name: Str,
) {
  claim if list.after_card_edit(owner, card_edit) returns after
      and after.party().has(name)
      and household_of(after.party(), name) == household_of(list.party(), name) {
    after.plan().places.get(name) == list.plan().places.get(name)
  }

  // The household was all in one place, so the edit finds it settled.
  prove if list.after_card_edit(owner, card_edit) returns after
      and after.party().has(name)
      and household_of(after.party(), name) == household_of(list.party(), name) {
    following.is_settled(list.plan(), after.party(), household_of(after.party(), name))
  }
}

// Whoever arrives or leaves, only tying two guests who were already on the list can cost a seat.
pub proof fn nobody_loses_their_seat_for_a_plus_one(
  list: SavedList,
  edited: Party,
  is_sample: Bool,
  name: Str,
) {
  require edited.has(name) and list.plan().places.has(name)
  require ties_only_newcomers(list.party(), edited)
    and not edited.names_missing_from(list.party()).is_empty()
  claim if list.edited_to(edited, is_sample) returns after {
    after.plan().table_of(name) == list.plan().table_of(name) and every plus_one: Text {
      if edited.are_tied(name, plus_one) {
        after.plan().places.get(plus_one) == after.plan().places.get(name)
      }
    }
  }
}
