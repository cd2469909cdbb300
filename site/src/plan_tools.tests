import test_tabs { BrowserTab, css, wait }
import ./pages { open_tables, tables_shown, text_of, totals_shown, two_groups }

with test_tabs

const all_tables = "Seats at all tables"

fn press_keys(tab: BrowserTab, picker: Str, keys: Str) {
  tab.focus(picker)
  for key in keys.words() { tab.press(key) }
}

test "numbers that are passed on the way to 20, or to 6, cost nobody a seat or a pin" {
  set_time_limit(120s)
  tab = open_tables(two_groups, 2, 4)
  for button in ["Seat everyone", "Move Ana", "Pin"] { tab.click(button) }
  tab.type("Seats at table 1", "5 seats")
  for (keys, free) in [
    ("2 0 tab", "16 free | 16 free"),
    ("down down down down down tab", "2 free | 2 free"),
  ] {
    press_keys(tab, all_tables, keys)
    expect tables_shown(tab) == ["Ana Ben Cleo Dev", "Eve Finn Gia Hal"]
    expect text_of(tab, ".free") == free and text_of(tab, ".pinned .member") == "Ana"

    tab.click("Undo")
    expect tables_shown(tab) == ["Ana Ben Cleo Dev", "Eve Finn Gia Hal"]
    expect text_of(tab, ".free") == "1 free | Full" and text_of(tab, ".pinned .member") == "Ana"
  }
}

test "twelve guests keep their table at 14 seats, and the page says when 9 unseats them" {
  set_time_limit(120s)
  tab = open_tables("A, B, C, D, E, F, G, H, I, J, K and L know each other", 2, 20)
  for button in ["Remove table 2", "Seat everyone"] { tab.click(button) }
  press_keys(tab, "Seats at table 1", "1 4 tab")
  expect text_of(tab, ".free") == "2 free" and totals_shown(tab) == "12 of 12, 0, 66 of 66"
  tab.reload()
  tab.click("Tables")
  expect text_of(tab, ".free") == "2 free" and totals_shown(tab) == "12 of 12, 0, 66 of 66"

  tab.type("Seats at table 1", "9 seats")
  expect text_of(tab, ".free") == "9 free" and totals_shown(tab) == "0 of 12, 0, 0 of 66"
  expect tab.is_visible("Table 1 now has too few seats, so its 12 guests were unseated.")
}
