import test_tabs { css, open_blank_tab }
import ./helpers/pages {
  open_seated, open_tables, table_button, tables_shown, text_of, totals_shown, waiting_shown,
}

with test_tabs

test "a guest who's moved is pinned, and Seat everyone works round the pins" {
  set_time_limit(120s)
  tab = open_seated()
  for button in ["Move Ben", table_button(2)] { tab.click(button) }
  expect text_of(tab, ".pinned .member") == "Ben" and text_of(tab, ".stranded .member") == "Ben"
  expect totals_shown(tab) == "8 of 8, 1, 9 of 13" and text_of(tab, ".free") == "2 free | Full"

  for button in ["Move Cleo", table_button(2)] { tab.click(button) }
  expect text_of(tab, ".move .alert") == "Table 2 is full, so there’s no room for Cleo."
  for button in ["Cancel", "Move Ana", "Pin", "Seat everyone"] { tab.click(button) }
  expect text_of(tab, "#table-1 .pinned .member") == "Ana"
    and text_of(tab, "#table-2 .pinned .member") == "Ben"
  expect totals_shown(tab) == "8 of 8, 0, 6 of 13"
  tab.click("Undo")
  expect tables_shown(tab) == ["Ana Cleo Dev", "Ben Eve Finn Gia Hal"]
  expect totals_shown(tab) == "8 of 8, 1, 9 of 13"

  for button in ["Move Ben, pinned", "Unpin", "Seat everyone"] { tab.click(button) }
  expect totals_shown(tab) == "8 of 8, 0, 12 of 13"
}

test "the keyboard swaps and unseats households, and the focus follows them" {
  set_time_limit(120s)
  tab = open_tables("Ana comes with Ben\nCleo, Dev, Eve", 2, 3)
  for (household, table) in [("Ana and Ben", 1), ("Cleo", 2), ("Dev", 2), ("Eve", 2)] {
    tab.press_in("Move {household}", "enter")
    tab.press_in(table_button(table), "enter")
    expect tab.is_focused("Move {household}, pinned")
  }

  tab.press("enter")
  tab.type("Swap with", "Ana and Ben")
  tab.press_in("Swap", "enter")
  expect text_of(tab, ".move .alert") == "Table 2 has only 1 seat for Ana and Ben, who need 2."
  tab.press_in("Unseat", "enter")
  expect waiting_shown(tab) == "Eve" and tab.is_focused("Move Eve")

  tab.press_in("Move Cleo, pinned", "enter")
  tab.type("Swap with", "Ana and Ben")
  tab.press_in("Swap", "enter")
  expect tables_shown(tab) == ["Cleo", "Ana Ben Dev"]
}

test "on a phone, taps move a household, and a refusal is in the window" {
  set_time_limit(120s)
  tab = open_blank_tab()
  tab.add_touch_screen()
  tab.resize(360, 640)
  tab.visit("/")
  for button in ["Tables", "Seat everyone", "Move Abby", css(".destinations button:last-child")] {
    tab.tap(button)
  }

  refusal = tab.bounding_box(css(".move .alert"))
  expect refusal.y > 0.0 and refusal.y + refusal.height < 640.0
  tab.tap("Unseat")
  expect waiting_shown(tab) == "Abby"
}
