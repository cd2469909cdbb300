import ./helpers/seatings { seated, shown }
import ./saved_list { SavedList }

fn three_tables() -> SavedList {
  seated("Ana comes with Ben\nCleo, Dev, Eve, Finn, Gia", 3, ["Ana Cleo*", "Dev Eve", "Finn"])
}

test "a step takes whole households, and placing one pins it" {
  for (step, tables) in [
    (Step.move("Ben", 3), "Cleo* | Dev Eve | Ana* Ben* Finn"),
    (:move("Gia", 2), "Ana Ben Cleo* | Dev Eve Gia* | Finn"),
    (:swap("Ana", "Dev"), "Cleo* Dev* | Ana* Ben* Eve | Finn"),
    (:swap("Gia", "Cleo"), "Ana Ben Gia* | Dev Eve | Finn"),
    (:swap("Ben", "Gia"), "Cleo* Gia* | Dev Eve | Finn"),
    (:unseat("Ben"), "Cleo* | Dev Eve | Finn"),
    (:pin("Ana"), "Ana* Ben* Cleo* | Dev Eve | Finn"),
    (:unpin("Cleo"), "Ana Ben Cleo | Dev Eve | Finn"),
    (:set_all_seats(2), " | Dev Eve | Finn"),
    (:remove_table(2), "Ana Ben Cleo* | Finn"),
  ] {
    expect shown(three_tables().after(step)) == tables
  }
}

test "a move or a swap that doesn't fit is refused" {
  list = three_tables().after(:move("Gia", 2))
  couple: List<Text> = ["Ana", "Ben"]
  expect list.after(:move("Finn", 1)) fails Refusal.no_room(NoRoom {
    table_number: 1,
    household: ["Finn"],
    room: 0,
  })

  for step in [Step.swap("Ana", "Dev"), :swap("Dev", "Ben")] {
    expect list.after(step) fails Refusal.no_room(NoRoom {
      table_number: 2,
      household: couple,
      room: 1,
    })
  }

  expect list.after(:move("Zed", 3)) fails Refusal.gone(none)
  expect list.after(:remove_table(3)).after(:move("Ana", 3)) fails Refusal.gone(none)
}
