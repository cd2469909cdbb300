// Builds small seating plans for the tests, and shows them as text.
import ../households { household_of }
import ../party { Party }
import ../plan { Place, Plan, Seats }
import ../reading { read_party }
import ../saved_list { SavedList }
import ./parties { OneOfFew, few, party_of }

// Each table is its guests' names. A * pins one.
pub fn seated(sentences: Str, seats: Seats, tables: [Str]) -> SavedList {
  party = read_party(sentences)
  var plan = Plan(Party())
  for position, guests in tables {
    plan.add_table()
    plan.set_seats(position + 1, seats)
    for word in guests.words() {
      place = Place { table: position + 1, is_pinned: word.ends_with("*") }
      expect plan.seat(household_of(party, word.replace("*", "")), place)
    }
  }

  if plan.suits(party) { SavedList(party).with_plan(plan) } else { never }
}

pub fn shown(list: SavedList) -> Text {
  (names, plan) = (list.party().names(), list.plan())
  plan.table_ids()
    .map(
      id => names
        .filter(name => plan.table_of(name) == id)
        .map(name => if plan.places[name].is_pinned { "{name}*" } else { name })
        .join(" ")
    )
    .join(" | ")
}

pub type Pairs = List<(OneOfFew, OneOfFew)>
pub type FewTies = Pairs where it.size <= 5
pub type FewSeats = Int where 2 <= it <= 5
pub type FewTables = List<FewSeats> where it.size <= 4

// A small party with its tables. Each of the `placed` is pinned at a table, if there's room.
pub data Wedding {
  friendships: Pairs,
  ties: FewTies,
  tables: FewTables,
  placed: List<(OneOfFew, u8)>,
}

pub fn Wedding.list(self) -> SavedList {
  var party = party_of(few, @friendships + @ties)
  for (a, b) in @ties { party.tie("{a}", "{b}") }
  var list = SavedList(party).after(:remove_table(1)).after(:remove_table(2))
  for position, seats in @tables {
    list = list.after(:add_table).after(:set_seats(position + 1, seats))
  }

  for (guest, table) in @placed {
    list = list.after(:move("{guest}", table % 4 + 1)) catch _ { continue }
  }

  list
}
