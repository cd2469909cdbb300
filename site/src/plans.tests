// Plans for the tests, and slow, plain answers about them.
import ./households { household_of }
import ./models { OneOfFew, few, party_of }
import ./party { Party }
import ./plan { Place, Plan, Seats, TableId }
import ./reading { read_party }
import ./saved_list { SavedList }

// Each table is its guests' names. A * pins one.
pub fn seated(sentences: Str, seats: Seats, tables: [Str]) -> SavedList {
  party = read_party(sentences)
  var plan = Plan(Party())
  for position, guests in tables {
    plan.add_table()
    plan.set_seats(position + 1, seats)
    for word in guests.words() {
      place = Place { table: position + 1, is_pinned: word.ends_with("*") }
      expect plan.seat(household_of(party, word.replace("*", "")), place)
    }
  }

  if plan.suits(party) { SavedList(party).with_plan(plan) } else { never }
}

pub fn shown(list: SavedList) -> Text {
  (names, plan) = (list.party().names(), list.plan())
  plan.table_ids()
    .map(
      id => names
        .filter(name => plan.table_of(name) == id)
        .map(name => if plan.places[name].is_pinned { "{name}*" } else { name })
        .join(" ")
    )
    .join(" | ")
}

pub type Pairs = List<(OneOfFew, OneOfFew)>
pub type FewTies = Pairs where it.size <= 5
pub type FewSeats = Int where 2 <= it <= 5
pub type FewTables = List<FewSeats> where it.size <= 4

// A small party with its tables. Each of the `placed` is pinned at a table, if there's room.
pub data Wedding {
  friendships: Pairs,
  ties: FewTies,
  tables: FewTables,
  placed: List<(OneOfFew, u8)>,
}

pub fn Wedding.list(self) -> SavedList {
  var party = party_of(few, @friendships + @ties)
  for (a, b) in @ties { party.tie("{a}", "{b}") }
  var list = SavedList(party).after(:remove_table(1)).after(:remove_table(2))
  for position, seats in @tables {
    list = list.after(:add_table).after(:set_seats(position + 1, seats))
  }

  for (guest, table) in @placed {
    list = list.after(:move("{guest}", table % 4 + 1)) catch _ { continue }
  }

  list
}

// The rest is a slow model, from the ticket's words. It knows where everyone is by this map alone.
pub type Seated = Map<Text, TableId>

pub fn seated_in(plan: Plan) -> Seated {
  Map.of(plan.places.keys(), name => (name, plan.places[name].table))
}

pub fn plain_households(party: Party) -> List<List<Text>> {
  names = party.names()
  var groups = names.map(name => List.filled(1, name))
  for a in names {
    for b in names.filter(other => party.are_tied(a, other)) {
      joined = names.filter(name => groups.any(it => it.has(name) and (it.has(a) or it.has(b))))
      groups = groups.filter(it => not joined.has(it[0])) + [joined]
    }
  }

  groups.sorted()
}

pub fn friends_at_table(party: Party, seated: Seated, name: Str) -> List<Text> {
  seated.keys()
    .filter(other => seated.get(name) == seated[other] and party.are_friends(name, other))
}

pub fn is_stranded(party: Party, seated: Seated, household: [Text]) -> Bool {
  table = seated.get(household[0]) else return false
  outsiders = party.friendships.keys()
    .filter_map(pair => match (household.has(pair.first), household.has(pair.second)) {
      (true, false) => some(pair.second)
      (false, true) => some(pair.first)
      else => none
    })

  not outsiders.is_empty() and outsiders.all(name => seated.get(name) != table)
}

// Guests seated, minus households stranded, and friendships within tables. More is better.
pub fn plain_totals(party: Party, households: [List<Text>], seated: Seated) -> (Int, Int, Int) {
  (
    seated.size,
    -Int(households.count(household => is_stranded(party, seated, household))),
    party.friendships.count(
      pair => seated.has(pair.first) and seated.get(pair.first) == seated.get(pair.second)
    ),
  )
}
