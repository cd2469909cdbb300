import test_tabs { css, open_blank_tab, wait }
import ./helpers/pages { member, open_seated, tables_shown, text_of, waiting_shown }

with test_tabs

test "a household is dragged to a table that has room, or off its own" {
  set_time_limit(120s)
  tab = open_seated()
  tab.drag(member("Ana"), member("Dev"))
  expect text_of(tab, ".pinned .member") == ""
  tab.drag(member("Ben"), member("Gia"))
  tab.drag(member("Cleo"), member("Gia"))
  expect tab.is_visible("Table 2 is full, so there’s no room for Cleo.")
  expect tables_shown(tab) == ["Ana Cleo Dev", "Ben Eve Finn Gia Hal"]
  expect text_of(tab, ".pinned .member") == "Ben"

  tab.drag("Move Ben, pinned", css("#waiting"))
  expect waiting_shown(tab) == "Ben"
    and tab.count(css(".pinned, .carried, .move, #guest-card")) == 0
}

test "a finger lifts a household by resting on it" {
  set_time_limit(120s)
  tab = open_blank_tab()
  tab.add_touch_screen()
  tab.resize(360, 740)
  tab.visit("/")
  tab.tap("Tables")
  tab.finger_down(member("Abby"), 20.0, 10.0)
  wait(1s)
  expect text_of(tab, ".carried") == "Abby"
  tab.finger_move(css("#table-2"), 40.0, 20.0)
  tab.finger_up()
  expect text_of(tab, "#table-2 .pinned .member") == "Abby"
}
