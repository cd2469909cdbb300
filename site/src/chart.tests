import ./helpers/seatings { Wedding, seated }
import ./models/seating { friends_at_table, is_stranded, plain_households, plain_totals, seated_in }
import ./saved_list { SavedList }

fn chart_of(list: SavedList) -> Chart { Chart(list.party(), list.plan()) }

test "a chart agrees with the slow model, and has each guest in it once" (wedding: Wedding) {
  list = wedding.list()
  (party, places, chart) = (list.party(), seated_in(list.plan()), chart_of(list))
  households = plain_households(party)
  expect (chart.seated_count(), -chart.stranded_count(), chart.friendships_kept)
    == plain_totals(party, households, places)

  charted = chart.tables.flat_map(table => table.households) + chart.waiting
  expect charted.map(household => household.members).sorted() == households
  for household in charted {
    expect household.is_stranded == is_stranded(party, places, household.members)
    expect chart.waiting.has(household) == not places.has(household.head())
  }

  for table in chart.tables {
    expect table.guests == party.names().filter(name => places.get(name) == table.id)
    expect table.guests == table.households.flat_map(household => household.members).sorted()
    ranked =
      table.guests.map(name => (-Int(friends_at_table(party, places, name).size), name)).sorted()
    expect table.introducer
      == if ranked is [(count, name), ..] and count < 0 { some(name) } else { none }
  }
}

test "a household waits for a reason, unless some table has room" {
  guests = "Ana, Ben, Cleo, Dev\nEve comes with Finn\nGia comes with Hal and Ivy"
  for (list, obstacles) in [
    (seated(guests, 2, []), "no_tables no_tables no_tables no_tables no_tables no_tables"),
    (seated(guests, 2, ["Ana Ben"]), "all_full all_full all_full too_large"),
    (seated(guests, 3, ["Ana Ben", "Gia"]), "none none no_room_together"),
  ] {
    chart = chart_of(list)
    expect chart.waiting.map(it => chart.obstacle_for(it)?.name else "none").join(" ") == obstacles
  }
}

test "the download has each table, and then everyone by the alphabet" {
  list =
    seated("Zoë comes with Dev\nÉmile, Ana", 3, ["Ana", "", "Zoë Émile"]).after(:remove_table(1))
  expect write_chart(chart_of(list), list.party()) == """
    Table 1: nobody
    Table 2: Dev, Émile, Zoë

    Ana: not seated
    Dev: Table 2
    Émile: Table 2
    Zoë: Table 2

    """
}
