// The plan on the page, as the list changes and as other tabs save.
import test_tabs { css, open_tab }
import ./helpers/pages {
  add_in_editor, chain_shown, enter, member, open_seated, open_still, open_with, pick_pair,
  rename_to, table_button, tables_shown, text_of, waiting_shown,
}
import ./helpers/seatings { seated, shown }
import ./helpers/stored { save_list, save_unheard, stored_list }

with test_tabs

test "the plan follows newcomers, new households, a rename and a removal" {
  set_time_limit(120s)
  tab = open_seated()
  for sentence in ["Ana comes with Ivy", "Jo knows Ben"] { enter(tab, sentence) }
  with_ivy: List<Text> = ["Ana Ben Cleo Dev Ivy", "Eve Finn Gia Hal"]
  expect tables_shown(tab) == with_ivy
    and waiting_shown(tab) == "Jo"
    and text_of(tab, ".unseated") == ""

  enter(tab, "Dev comes with Eve")
  expect waiting_shown(tab) == "Dev Eve Jo"
  expect text_of(tab, ".unseated").starts_with("Dev and Eve are now under “Not seated”.")
  tab.click("Undo")
  expect tables_shown(tab) == with_ivy and text_of(tab, ".unseated") == ""

  tab.click(member("Ben"))
  rename_to(tab, "Bo")
  tab.click(member("Cleo"))
  tab.click("Remove from the list")
  tab.reload()
  tab.click("Tables")
  expect tables_shown(tab) == ["Ana Bo Dev Ivy", "Eve Finn Gia Hal"] and waiting_shown(tab) == "Jo"
}

test "a household keeps its ties and table through Edit as text, and comes apart on a card" {
  set_time_limit(120s)
  tab = open_with("Ana comes with Ben\nBen comes with Cleo")
  pick_pair(tab, "Ana", "Cleo")
  expect text_of(tab, ".tally") == "3 guests, 2 friendships" and chain_shown(tab) == "Ana Ben Cleo"
  for button in ["Tables", "Seat everyone"] { tab.click(button) }
  expect tab.count(css(".household")) == 1

  add_in_editor(tab, "Dev")
  tab.click("Save")
  expect tab.count(css("#table-1 .household")) == 1 and tables_shown(tab) == ["Ana Ben Cleo"]
  expect text_of(tab, ".tally") == "4 guests, 2 friendships" and waiting_shown(tab) == "Dev"

  tab.click(member("Ben"))
  tab.click("Remove: Cleo")
  expect tables_shown(tab) == ["Ana Ben Cleo"]
  for button in ["Move Cleo", "Unseat"] { tab.click(button) }
  expect tables_shown(tab) == ["Ana Ben"] and waiting_shown(tab) == "Cleo Dev"
  enter(tab, "Ana knows Ben with Cleo")
  expect text_of(tab, ".refused").starts_with("“Ben with Cleo” doesn’t look like a name.")
}

test "the page names those whom Edit as text or a merge unseats, but not the sample's Tom" {
  set_time_limit(120s)
  tab = open_still()
  for button in ["Tables", "Seat everyone"] { tab.click(button) }
  enter(tab, "Tom knows Ana")
  expect waiting_shown(tab) == "Ana Tom" and text_of(tab, ".unseated") == ""

  save_list(tab, seated("Ana comes with Ben\nCleo, Dev, Eve", 2, ["Ana", "Cleo Dev"]))
  add_in_editor(tab, "Dev comes with Eve")
  tab.click("Save")
  expect text_of(tab, ".unseated").starts_with("Dev and Eve are")
  tab.click(member("Ben"))
  tab.type("Name", "Cleo")
  tab.click("Merge")
  expect text_of(tab, ".unseated").starts_with("Ana and Cleo are")
}

test "two hosts arrange one plan, and neither can undo the other's work" {
  set_time_limit(120s)
  (first, second) = (open_seated(), open_tab("/"))
  for button in ["Move Ana", "Pin", "Move Ben"] { first.click(button) }
  for button in ["Tables", "Move Hal", "Unseat", "List", "Edit as text"] { second.click(button) }
  expect first.is_disabled("Undo")
  first.click("Unseat")
  second.type("Sentences", "{second.value("Sentences")}Ivy")
  expect second.count(css(".editor .alert")) == 0
  second.click("Save")
  for tab in [first, second] {
    expect waiting_shown(tab) == "Ben Hal Ivy" and text_of(tab, ".pinned .member") == "Ana"
  }
}

// The other tab has removed the first table, and seated Eve at the last.
test "a tab that missed another's save arranges the newest plan, and means the table that it showed" {
  set_time_limit(300s)
  ours = seated("Ana, Ben, Cleo, Dev, Eve", 2, ["Ana", "Ben", "Cleo"])
  theirs = ours.after(:remove_table(1)).after(:move("Eve", 3))
  cases: List<(List<Text>, Text)> = [
    (["Remove table 2"], "Cleo Eve*"),
    (["Move Dev", table_button(1)], "Ben | Cleo Eve*"),
    (["Move Dev", table_button(2)], "Ben Dev* | Cleo Eve*"),
    (["Move Dev", table_button(3)], "Ben | Cleo Eve*"),
    (["Move Ben", "Pin", "Undo"], "Ben | Cleo Eve*"),
  ]

  for (buttons, tables) in cases {
    tab = open_tab("/", browser: buttons.join(" "))
    save_list(tab, ours)
    tab.click("Tables")
    save_unheard(tab, theirs)
    for button in buttons { tab.click(button) }
    expect shown(stored_list(tab)) == tables
  }
}
