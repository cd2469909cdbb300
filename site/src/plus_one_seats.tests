import test_tabs { open_tab }
import ./helpers/pages {
  add_in_editor, enter, member, open_tables, rename_to, tables_shown, text_of, totals_shown,
  waiting_shown,
}
import ./helpers/parties { OneOfFew, two_groups }
import ./helpers/seatings { FewTies, Wedding, seated, shown }
import ./helpers/stored { save_list, save_unheard, stored_list }
import ./reading { read_addition, read_party }
import ./saved_list { SavedList }

// Table 1 has one free seat, and Eve waits.
fn nearly_full() -> SavedList {
  seated("Ana, Ben, Cleo, Dev, Eve", 4, ["Ana* Ben Cleo", "Dev"])
}

test "a plus-one sits, is pinned or waits as the guest who brings them does" {
  for (text, tables) in [
    ("Ana comes with a guest", "Ana* Ana’s guest* Ben Cleo | Dev"),
    ("Ivy comes with Ben\nDev comes with Jo and Kim", "Ana* Ben Cleo Ivy | Dev Jo Kim"),
    ("Eve comes with Ivy and Jo\nKim comes with a guest", "Ana* Ben Cleo | Dev"),
    // It's their tie to each other that unseats these two, and not Ivy.
    ("Ana comes with Dev and Ivy", "Ben Cleo | "),
  ] {
    expect shown(nearly_full().with_text(text)) == tables
  }
}

test "text is refused if its plus-ones would cost anyone their seat" {
  cases: List<(Text, List<Text>, Int?)> = [
    ("Ana comes with Ivy and a guest", ["Ana’s guest", "Ivy"], 1),
    ("Ivy comes with Ben and Eve", ["Ivy"], 1),
    ("Ben comes with Ivy and Jo\nCleo comes with Eve", ["Ivy", "Jo"], 1),
    ("Cleo comes with Jo\nBen comes with Ivy\nDev comes with Kim", ["Ivy", "Jo"], 1),
    ("Ben comes with Ivy\nCleo comes with Eve", ["Ivy"], 1),
    ("Ben comes with Ivy\nIvy comes with a guest", ["Ivy", "Ivy’s guest"], 1),
    ("Dev comes with Hal, Ivy, Jo and Kim", ["Hal", "Ivy", "Jo", "Kim"], 2),
    ("Ana comes with Ivy\nDev comes with Ivy\nJo", ["Ivy"], none),
  ]

  for (text, plus_ones, table_number) in cases {
    expect nearly_full().with_text(text) fails NoSeat { plus_ones, table_number }
  }
}

test "a plus-one takes a leaver's seat, and a full table is named by its number as shown" {
  list = seated("Ana, Ben", 2, ["", "Ana Ben"]).after(:remove_table(1))
  expect shown(list.edited_to(read_party("Ana comes with Bo"), false)) == "Ana Bo"
  expect list.with_text("Ana comes with Bo") fails NoSeat { table_number: 1, .. }
}

type Bringers = List<OneOfFew> where it.size <= 4

test "plus-ones are refused just when a table lacks the seats, and otherwise move nobody" (
  wedding: Wedding,
  unpinned: List<OneOfFew>,
  bringers: Bringers,
) {
  var list = wedding.list()
  for guest in unpinned { list = list.after(:unpin("{guest}")) }
  before = list.plan()
  var text = "", wanted = copy before.places
  for position, guest in bringers {
    text.add("{guest} comes with New {position}\n")
    if before.places.get("{guest}") is some(place) { wanted["New {position}"] = place }
  }

  if before.tables.all((id, seats) => wanted.count((_, place) => place.table == id) <= seats) {
    expect list.with_text(text).plan().places == wanted
  } else {
    expect list.with_text(text) fails NoSeat { .. }
  }
}

test "amid any other edit, newcomers change no seated guest's table" (
  wedding: Wedding,
  tied: FewTies,
  leaver: OneOfFew,
  bringers: Bringers,
) {
  list = wedding.list()
  var without = copy list.party()
  for (a, b) in tied { without = read_addition("{a} comes with {b}", without) }
  without.remove("{leaver}")
  var party = copy without
  for position, guest in bringers {
    if guest != leaver {
      party = read_addition("{guest} comes with New {position % 3}", party)
    }
  }

  (before, plain) = (list.plan(), list.edited_to(without, false).plan())
  kept = before.places.keys().filter(name => plain.places.has(name))
  after = list.edited_to(party, false).plan() catch refusal {
    expect not refusal.plus_ones.is_empty() and not kept.is_empty()
    expect refusal.plus_ones.all(name => party.has(name) and not without.has(name))
    return
  }

  expect kept.all(name => after.table_of(name) == before.table_of(name))
}

test "plus-ones sit down at once, and one Undo takes them back" with test_tabs {
  set_time_limit(120s)
  tab = open_tables(two_groups, 2, 6)
  for button in ["Seat everyone", "Move Ana", "Pin"] { tab.click(button) }
  enter(tab, "Ana comes with a guest\nEve comes with Ivy")
  expect tables_shown(tab) == ["Ana Ana’s guest Ben Cleo Dev", "Eve Finn Gia Hal Ivy"]
  expect text_of(tab, ".pinned .member") == "Ana | Ana’s guest"
  expect totals_shown(tab) == "10 of 10, 0, 14 of 15"

  tab.click("Undo")
  expect tables_shown(tab) == ["Ana Ben Cleo Dev", "Eve Finn Gia Hal"]
  expect text_of(tab, ".pinned .member") == "Ana" and totals_shown(tab) == "8 of 8, 0, 12 of 13"

  for button in ["Redo", member("Ana’s guest")] { tab.click(button) }
  rename_to(tab, "Max")
  enter(tab, "Jo comes with a guest")
  tab.reload()
  tab.click("Tables")
  expect tables_shown(tab) == ["Ana Ben Cleo Dev Max", "Eve Finn Gia Hal Ivy"]
  expect text_of(tab, ".pinned .member") == "Ana | Max" and waiting_shown(tab) == "Jo Jo’s guest"
  tab.click(member("Max"))
  expect text_of(tab, ".ties span") == "Ana"
}

const no_room =
  "Table 1 has no room for Ana’s guest. First give it more seats, or move someone, in Tables."

test "at a full table, a plus-one is refused until the hosts have made room" with test_tabs {
  set_time_limit(120s)
  tab = open_tables(two_groups, 2, 4)
  for button in ["Seat everyone", "List", "Edit as text"] { tab.click(button) }
  text = "{tab.value("Sentences")}Ana comes with a guest"
  tab.type("Sentences", text)
  tab.click("Save")
  expect text_of(tab, ".editor .alert") == no_room and tab.value("Sentences") == text
  tab.click("Cancel")

  tab.type("Who knows whom?", "Ana comes with Ivy\nEve comes with Ivy")
  expect text_of(tab, "#sentence-hint")
    == "Ivy would come with guests at different tables. First seat those together, in Tables."
  enter(tab, "Jo\nAna comes with a guest")
  expect text_of(tab, ".refused") == no_room and totals_shown(tab) == "8 of 8, 0, 12 of 13"

  tab.type("Seats at table 1", "5 seats")
  expect text_of(tab, ".refused") == ""
  tab.click("Add")
  expect tables_shown(tab) == ["Ana Ana’s guest Ben Cleo Dev", "Eve Finn Gia Hal"]
  expect waiting_shown(tab) == "Jo"
}

test "a tab that missed another's taking the last seat refuses its plus-one" with test_tabs {
  set_time_limit(120s)
  is_editing = each(false, true)
  tab = open_tab("/")
  save_list(tab, nearly_full())
  if is_editing {
    add_in_editor(tab, "Ana comes with a guest")
  } else {
    tab.type("Who knows whom?", "Ana comes with a guest")
  }

  save_unheard(tab, nearly_full().after(:move("Eve", 1)))
  tab.click(if is_editing { "Save" } else { "Add" })
  expect text_of(tab, ".refused, .editor .alert") == no_room
  expect shown(stored_list(tab)) == "Ana* Ben Cleo Eve* | Dev"
}
