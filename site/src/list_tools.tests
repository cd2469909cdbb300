import test_tabs { css }
import ./helpers/pages {
  dot, enter, open_still, open_tables, open_with, table_button, text_of, waiting_shown,
}

with test_tabs

test "the hosts' own list is replaced only if they agree" {
  tab = open_with("Ana")
  for (answer, guests) in [("Cancel", 1), ("Replace", 40)] {
    tab.click("List")
    tab.click("Load the sample")
    tab.click(answer)
    expect tab.count(css(".guest")) == guests
  }

  tab.click("Undo")
  expect text_of(tab, ".guest") == "Ana"
}

test "a new list starts with nobody chosen, even if it shares a name with the last" {
  tab = open_still()
  tab.click(dot("Tom"))
  tab.click("Start your own")
  enter(tab, "Tom knows Ana")
  expect tab.value("First guest") == "" and tab.is_visible("Circles of friends")
}

test "the panel names those whom a new tie unseats, until the next change" {
  set_time_limit(120s)
  tab = open_tables("Ana comes with Ben\nCleo, Dev", 2, 4)
  for (household, table) in [("Ana and Ben", 1), ("Cleo", 2)] {
    tab.click("Move {household}")
    tab.click(table_button(table))
  }

  enter(tab, "Ben comes with Cleo")
  expect waiting_shown(tab) == "Ana Ben Cleo Dev"
  expect text_of(tab, ".unseated")
    == "Ana, Ben and Cleo are now under “Not seated”. Their household sat apart, or outgrew its table."
  tab.click("Add a table")
  expect text_of(tab, ".unseated") == ""
}
