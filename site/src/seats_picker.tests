import test_tabs { BrowserTab, css, open_tab, wait }
import ./helpers/pages { open_tables, tables_shown, text_of, totals_shown }
import ./helpers/parties { two_groups }
import ./helpers/seatings { seated, shown }
import ./helpers/stored { save_list, save_unheard, stored_list }
import ./saved_list { SavedList }

with test_tabs

const all_tables = "Seats at all tables"

fn press_keys(tab: BrowserTab, picker: Str, keys: Str) {
  tab.focus(picker)
  for key in keys.words() { tab.press(key) }
}

test "numbers that are passed on the way to 20, or to 6, cost nobody a seat or a pin" {
  set_time_limit(120s)
  tab = open_tables(two_groups, 2, 4)
  for button in ["Seat everyone", "Move Ana", "Pin"] { tab.click(button) }
  tab.type("Seats at table 1", "5 seats")
  for (keys, free) in [
    ("2 0 tab", "16 free | 16 free"),
    ("down down down down down tab", "2 free | 2 free"),
  ] {
    press_keys(tab, all_tables, keys)
    expect tables_shown(tab) == ["Ana Ben Cleo Dev", "Eve Finn Gia Hal"]
    expect text_of(tab, ".free") == free and text_of(tab, ".pinned .member") == "Ana"

    tab.click("Undo")
    expect tables_shown(tab) == ["Ana Ben Cleo Dev", "Eve Finn Gia Hal"]
    expect text_of(tab, ".free") == "1 free | Full" and text_of(tab, ".pinned .member") == "Ana"
  }
}

test "twelve guests keep their table at 14 seats, and the page says when 9 unseats them" {
  set_time_limit(120s)
  tab = open_tables("A, B, C, D, E, F, G, H, I, J, K and L know each other", 2, 20)
  for button in ["Remove table 2", "Seat everyone"] { tab.click(button) }
  press_keys(tab, "Seats at table 1", "1 4 tab")
  expect text_of(tab, ".free") == "2 free" and totals_shown(tab) == "12 of 12, 0, 66 of 66"
  tab.reload()
  tab.click("Tables")
  expect text_of(tab, ".free") == "2 free" and totals_shown(tab) == "12 of 12, 0, 66 of 66"

  tab.type("Seats at table 1", "9 seats")
  expect text_of(tab, ".free") == "9 free" and totals_shown(tab) == "0 of 12, 0, 0 of 66"
  expect tab.is_visible("Table 1 now has too few seats, so its 12 guests were unseated.")
}

// Table 1 has eleven guests and 18 seats, and Table 2 has three guests and 4 seats.
fn open_uneven() -> BrowserTab {
  list =
    seated("A, B, C, D, E, F, G, H, I, J, K, X, Y, Z", 18, ["A* B C D E F G H I J K", "X* Y Z"])
  tab = open_tab("/")
  save_list(tab, list.after(:set_seats(2, 4)))
  tab.click("Tables")
  tab
}

const pickers: List<Text> = [all_tables, "Seats at table 1"]

// The plan is what that number alone would make it, and one Undo takes it back.
fn expect_settled_on(tab: BrowserTab, picker: Str, seats: Int, before: SavedList) {
  second_seats = if picker == all_tables { seats } else { 4 }
  first = if seats >= 11 { "A* B C D E F G H I J K" } else { "" }
  second = if second_seats >= 3 { "X* Y Z" } else { "" }
  after = stored_list(tab)
  expect after.plan().tables.values() == [seats, second_seats]
  expect shown(after) == "{first} | {second}" and tab.value(picker) == "{seats}"
  if after != before { tab.click("Undo") }
  expect stored_list(tab) == before and tab.is_disabled("Undo")
}

test "whatever number is typed, the tables get just that one" {
  set_time_limit(300s)
  picker = each(pickers)
  tab = open_uneven()
  before = stored_list(tab)
  for seats in fewest_seats..=most_seats {
    tab.focus(picker)
    for digit in "{seats}".chars { tab.press("{digit}") }
    tab.press(if seats % 2 == 0 { "tab" } else { "enter" })
    expect_settled_on(tab, picker, seats, before)
  }
}

test "whatever keys led there, only the number that's showing at the end counts" {
  set_time_limit(300s)
  picker = each(pickers)
  tab = open_uneven()
  before = stored_list(tab)
  for keys in [
    "home down end",
    "end up up",
    "down home down down",
    "5 up up end left",
    "end pageup",
  ] {
    for ending in ["tab", "enter", "click"] {
      press_keys(tab, picker, keys)
      seats = tab.value(picker).to_int() else never
      if ending == "click" { tab.click(css("h1")) } else { tab.press(ending) }
      expect_settled_on(tab, picker, seats, before)
    }
  }
}

test "a number that no table can have, or that's given up with Escape, changes nothing" {
  set_time_limit(120s)
  picker = each(pickers)
  tab = open_uneven()
  (before, at_first) = (stored_list(tab), tab.value(picker))
  for keys in ["1 tab", "2 4 tab", "3 0 enter", "2 0 0 tab", "2 escape tab", "down escape tab"] {
    press_keys(tab, picker, keys)
    expect stored_list(tab) == before and tab.value(picker) == at_first
  }
}

test "after a pause, a digit finishes the number if it can, and otherwise starts another" {
  set_time_limit(120s)
  tab = open_uneven()
  before = stored_list(tab)
  for (first, second, seats) in [("1", "4", 14), ("2", "5", 5)] {
    tab.press_in(all_tables, first)
    wait(2s)
    press_keys(tab, all_tables, "{second} enter")
    expect_settled_on(tab, all_tables, seats, before)
  }
}

test "the page says which tables were emptied, by the newest plan, and only if any were" {
  set_time_limit(120s)
  tab = open_uneven()
  uneven = stored_list(tab)
  tab.type(all_tables, "11 seats")
  expect not tab.screen().contains("unseated")

  newer = uneven.after(:move("A", 2)).after(:unseat("B"))
  save_unheard(tab, newer)
  tab.type(all_tables, "3 seats")
  expect tab.is_visible("Tables 1 and 2 now have too few seats, so their 13 guests were unseated.")
}

test "a number that's typed over “mixed” waits for Enter, and one Undo brings back all it cost" {
  set_time_limit(120s)
  tab = open_tables(two_groups, 2, 4)
  tab.type("Seats at table 1", "5 seats")
  for button in ["Seat everyone", "Move Ana"] { tab.click(button) }
  expect text_of(tab, ".move header p") == "At Table 2."
  for button in ["Pin", "Move Ana, pinned"] { tab.click(button) }
  expect text_of(tab, ".move header p") == "Pinned at Table 2, so Seat everyone leaves them there."
  tab.click("Cancel")

  before = stored_list(tab)
  expect text_of(tab, ".plan-tools option:checked") == "mixed"
  press_keys(tab, all_tables, "3")
  expect stored_list(tab) == before and tab.value(all_tables) == "3"
  tab.press("escape")
  expect text_of(tab, ".plan-tools option:checked") == "mixed"

  press_keys(tab, all_tables, "3 enter")
  expect totals_shown(tab) == "0 of 8, 0, 0 of 13"
  expect tab.is_visible("Tables 1 and 2 now have too few seats, so their 8 guests were unseated.")
  tab.click("Undo")
  expect stored_list(tab).plan().tables.values() == [5, 4]
  expect shown(stored_list(tab)) == "Eve Finn Gia Hal | Ana* Ben Cleo Dev"
}
