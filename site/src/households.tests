import ./helpers/parties { OneOfFew, few, party_of, web_of }
import ./models/routes { all_distances, unreachable }
import ./reading { read_party }

test "ties join a household, and friendships don't" {
  party =
    read_party("Zoë comes with Ben\nBen comes with Émile\nÉmile knows Ana\nCleo comes with Dev")
  expect Households(party).members.map(members => members.join(" "))
    == ["Ana", "Ben Émile Zoë", "Cleo Dev"]
}

test "two guests share a household just when a chain of ties joins them" (
  friendships: List<(OneOfFew, OneOfFew)>,
  ties: List<(OneOfFew, OneOfFew)>,
) {
  var party = party_of(few, friendships + ties)
  for (a, b) in ties { party.tie("{a}", "{b}") }
  households = Households(party)
  for a, steps in all_distances(web_of(few, ties)) {
    joined = party.names().filter(name => steps[name.to_int() else never] < unreachable)
    expect households.members[households.number_of["{a}"]] == joined
  }

  expect households.members.sum(members => members.size) == few
}
