import ./reading { read_party }

fn group(names: Str) -> Set<Text> { Set.of(names.words().list().map(name => Text(name))) }

test "a new plan has just enough tables of 8" {
  for (guests, tables) in [(0, 0), (1, 1), (8, 1), (9, 2), (40, 5)] {
    party = read_party(List.filled_by(guests, number => "G{number}").join("\n"))
    expect Plan(party).tables.values() == List<Seats>.filled(tables, 8)
  }
}

test "a group is seated whole or not at all, and a table that shrinks or goes unseats its own" {
  var plan = Plan(Party())
  plan.add_table()
  plan.set_seats(1, 3)
  for _ in 0..2 { plan.add_table() }
  expect plan.tables.values() == [3, 3, 3]

  expect plan.seat(group("Ana Ben"), Place { table: 1 })
  expect not plan.seat(group("Cleo Dev"), Place { table: 1 }) and plan.places.size == 2
  expect not plan.seat(group("Cleo Dev"), Place { table: 4 })
  expect plan.seat(group("Ana Ben"), Place { table: 1, is_pinned: true })
  expect plan.seat(group("Cleo Dev Eve"), Place { table: 2 })
  expect plan.seat(group("Finn Gia"), Place { table: 3 })

  for id in plan.table_ids() { plan.set_seats(id, 2) }
  plan.remove_table(1)
  expect plan.places.keys().sorted() == ["Finn", "Gia"] and plan.table_ids() == [2, 3]
}

test "a saved plan can't have an overfull table, a missing one or one of 21" {
  saved = `{"tables":[[1,SEATS]],"places":{"A":{"table":1},"B":{"table":1},"C":{"table":ID}}}`
  for (seats, id, is_sound) in [(3, 1, true), (2, 1, false), (3, 2, false), (21, 1, false)] {
    plan = json.try_decode<Plan>(saved.replace("SEATS", "{seats}").replace("ID", "{id}"))
    expect (plan is not none) == is_sound
  }
}
