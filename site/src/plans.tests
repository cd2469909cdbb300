// Plans for the tests, written as text.
import ./households { household_of }
import ./party { Party }
import ./plan { Place, Plan, Seats }
import ./saved_list { SavedList }
import ./sentences { read_party }

// Each table is its guests' names. A * pins one.
pub fn seated(sentences: Str, seats: Seats, tables: [Str]) -> SavedList {
  party = read_party(sentences)
  var plan = Plan(Party())
  for position, guests in tables {
    plan.add_table()
    plan.set_seats(position + 1, seats)
    for word in guests.words() {
      place = Place { table: position + 1, is_pinned: word.ends_with("*") }
      expect plan.seat(household_of(party, word.replace("*", "")), place)
    }
  }

  if plan.suits(party) { SavedList(party).with_plan(plan) } else { never }
}

pub fn shown(list: SavedList) -> Text {
  (names, plan) = (list.party().names(), list.plan())
  plan.table_ids()
    .map(
      id => names
        .filter(name => plan.table_of(name) == id)
        .map(name => if plan.places[name].is_pinned { "{name}*" } else { name })
        .join(" ")
    )
    .join(" | ")
}
