import ./helpers/parties { OneOfFew }
import ./helpers/seatings { FewTies, Wedding, seated, shown }
import ./models/seating { plain_households }
import ./reading { read_addition, read_party }

test "a household that grows joins its seated members, if they share a table with room" {
  list = seated("Ana, Ben, Cleo, Dev, Eve, Finn, Gia", 4, ["Ana* Ben Cleo", "Dev"])
  for (text, tables, unseated) in [
    ("Ivy knows Ana", "Ana* Ben Cleo | Dev", ""),
    ("Ivy comes with Eve", "Ana* Ben Cleo | Dev", ""),
    ("Ivy comes with Ben", "Ana* Ben Cleo Ivy | Dev", ""),
    ("Eve comes with Ben and Ana", "Ana* Ben* Cleo Eve* | Dev", ""),
    ("Ben comes with Eve and Finn", "Ana* Cleo | Dev", "Ben Eve Finn"),
    ("Ana comes with Dev", "Ben Cleo | ", "Ana Dev"),
    // The seats of those who have to go are free for the others.
    ("Ben comes with Ivy and Jo\nCleo comes with Dev", "Ana* Ben Ivy Jo | ", "Cleo Dev"),
    ("Ben comes with Finn and Gia\nCleo comes with Eve", "Ana* Cleo Eve | Dev", "Ben Finn Gia"),
    ("Cleo comes with Gia\nBen comes with Finn", "Ana* Ben Finn | Dev", "Cleo Gia"),
  ] {
    after = list.with_text(text)
    expect shown(after) == tables
    expect unseated_households(list.plan(), after.plan(), after.party()).join(" ") == unseated
  }
}

test "a leaver's seat is free at once, and a household that comes apart stays put" {
  list = seated("Ana comes with Ben\nCleo", 3, ["Ana* Cleo"])
  expect shown(list.edited_to(read_party("Ana comes with Ben and Dev"), false)) == "Ana* Ben* Dev*"
  expect shown(list.edited_to(read_party("Ana, Ben, Cleo"), false)) == "Ana* Ben* Cleo"
}

test "after any edit, each household is where the rules say" (
  wedding: Wedding,
  unpinned: List<OneOfFew>,
  tied: FewTies,
  leaver: OneOfFew,
) {
  var list = wedding.list()
  for guest in unpinned { list = list.after(:unpin("{guest}")) }
  var party = copy list.party()
  party.remove("{leaver}")
  for (a, b) in tied { party = read_addition("{a} comes with {b}", party) }
  (before, after) = (list.plan(), list.edited_to(party, false).plan())

  var unseated = List<Text>()
  for household in plain_households(party) {
    places = household.filter_map(name => before.places.get(name))
    var wanted: Place? = none
    if places is [first, ..] and places.all(place => place.table == first.table) {
      others =
        party.names().count(name => after.table_of(name) == first.table and not household.has(name))
      if places.size == household.size or others + household.size <= after.tables[first.table] {
        wanted = Place { table: first.table, is_pinned: places.any(place => place.is_pinned) }
      }
    }

    expect household.all(name => after.places.get(name) == wanted)
    if wanted is none and not places.is_empty() { unseated.extend(household) }
  }

  expect list.edited_to(party, false).unseated_since(list) == unseated.sorted()
}
