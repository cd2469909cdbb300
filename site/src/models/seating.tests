// A slow, plain model of README.md's rules on households and tables, to compare the real ones with.
import ../party { Party }
import ../plan { Plan, TableId }

// The model knows where everyone is by this map alone.
pub type Seated = Map<Text, TableId>

pub fn seated_in(plan: Plan) -> Seated {
  Map.of(plan.places.keys(), name => (name, plan.places[name].table))
}

pub fn plain_households(party: Party) -> List<List<Text>> {
  names = party.names()
  var groups = names.map(name => List.filled(1, name))
  for a in names {
    for b in names.filter(other => party.are_tied(a, other)) {
      joined = names.filter(name => groups.any(it => it.has(name) and (it.has(a) or it.has(b))))
      groups = groups.filter(it => not joined.has(it[0])) + [joined]
    }
  }

  groups.sorted()
}

pub fn friends_at_table(party: Party, seated: Seated, name: Str) -> List<Text> {
  seated.keys()
    .filter(other => seated.get(name) == seated[other] and party.are_friends(name, other))
}

pub fn is_stranded(party: Party, seated: Seated, household: [Text]) -> Bool {
  table = seated.get(household[0]) else return false
  outsiders = party.friendships.keys()
    .filter_map(pair => match (household.has(pair.first), household.has(pair.second)) {
      (true, false) => some(pair.second)
      (false, true) => some(pair.first)
      else => none
    })

  not outsiders.is_empty() and outsiders.all(name => seated.get(name) != table)
}

// Guests seated, minus households stranded, and friendships within tables. More is better.
pub fn plain_totals(party: Party, households: [List<Text>], seated: Seated) -> (Int, Int, Int) {
  (
    seated.size,
    -Int(households.count(household => is_stranded(party, seated, household))),
    party.friendships.count(
      pair => seated.has(pair.first) and seated.get(pair.first) == seated.get(pair.second)
    ),
  )
}
