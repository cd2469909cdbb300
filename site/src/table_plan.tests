import test_tabs { css, wait }
import ./helpers/pages {
  add_in_editor, chain_shown, enter, member, open_on, open_seated, open_still, open_tables,
  open_with, pick_pair, rename_to, tables_shown, text_of, totals_shown, waiting_shown,
}
import ./helpers/parties { two_groups }
import ./helpers/seatings { seated }
import ./helpers/stored { save_list }
import ./helpers/weddings { wedding_of }

with test_tabs

test "two groups get a table each, and the plan downloads" {
  set_time_limit(120s)
  tab = open_with(two_groups)
  tab.click("Tables")
  expect tables_shown(tab) == [""] and text_of(tab, ".free") == "8 free"
  expect waiting_shown(tab) == "Ana Ben Cleo Dev Eve Finn Gia Hal"

  tab.click("Add a table")
  tab.type("Seats at all tables", "5 seats")
  tab.click("Seat everyone")
  expect tables_shown(tab) == ["Ana Ben Cleo Dev", "Eve Finn Gia Hal"] and waiting_shown(tab) == ""
  expect text_of(tab, ".totals p")
    == "8 of 8 seated | 0 households stranded | 12 of 13 friendships within tables"
  expect text_of(tab, ".introducer strong") == "Ana | Eve"
    and text_of(tab, ".free") == "1 free | 1 free"

  tab.click("Download the plan")
  expect tab.downloads().map(file => file.text()) == [
    """
      Table 1: Ana, Ben, Cleo, Dev
      Table 2: Eve, Finn, Gia, Hal

      Ana: Table 1
      Ben: Table 1
      Cleo: Table 1
      Dev: Table 1
      Eve: Table 2
      Finn: Table 2
      Gia: Table 2
      Hal: Table 2

      """,
  ]
}

test "nine friends sit as 7 and 2, and a table that shrinks or goes unseats just its own" {
  set_time_limit(120s)
  tab = open_tables("A, B, C, D, E, F, G, H and I know each other", 2, 8)
  tab.click("Seat everyone")
  tables = tables_shown(tab)
  sizes = tables.map(guests => guests.words().list().size)
  expect sizes.sorted() == [2, 7] and totals_shown(tab) == "9 of 9, 0, 22 of 36"

  larger = sizes.find(7) else never
  tab.type("Seats at table {larger + 1}", "7 seats")
  expect tables_shown(tab) == tables
  tab.type("Seats at table {larger + 1}", "6 seats")
  expect waiting_shown(tab) == tables[larger]
    and tables_shown(tab).sorted() == ["", tables[1 - larger]]
  tab.click("Remove table {2 - larger}")
  expect text_of(tab, ".table-card h2") == "Table 1" and totals_shown(tab) == "0 of 9, 0, 0 of 36"
}

test "a couple waits, and is told why, until a table has room for both" {
  set_time_limit(120s)
  tab = open_tables("Ana comes with Ben\nCleo comes with Dev\nEve comes with Finn", 2, 3)
  expect text_of(tab, ".obstacles p") == ""
  tab.click("Seat everyone")
  expect totals_shown(tab) == "4 of 6, 0, 2 of 3"
  expect text_of(tab, ".obstacles p") == "No table has room for Eve and Finn together."
  tab.type("Seats at table 2", "4 seats")
  tab.click("Seat everyone")
  expect totals_shown(tab) == "6 of 6, 0, 3 of 3" and text_of(tab, ".obstacles p") == ""
}

test "the sample is seated, stays the sample, and takes its plan with it" {
  set_time_limit(120s)
  tab = open_still()
  tab.click("Tables")
  expect tab.texts(css(".free")) == List.filled(5, "8 free")
  tab.click("Seat everyone")
  plan = tables_shown(tab)
  expect [66, 67, 68, 69, 70].any(kept => totals_shown(tab) == "40 of 40, 0, {kept} of 88")

  tab.reload()
  tab.click("Tables")
  expect tables_shown(tab) == plan
    and text_of(tab, ".sample").starts_with("This is a sample wedding.")
  enter(tab, "Ana knows Ben")
  expect waiting_shown(tab) == "Ana Ben" and text_of(tab, ".free") == "8 free"
  tab.click("Undo")
  expect tables_shown(tab) == plan
    and text_of(tab, ".sample").starts_with("This is a sample wedding.")
  for button in ["List", "Load the sample"] { tab.click(button) }
  expect totals_shown(tab) == "0 of 40, 0, 0 of 88"
}

test "a chain lights across the tables, and lifting out and the slider leave the plan alone" {
  set_time_limit(120s)
  tab = open_seated()
  for name in ["Hal", "Ana"] {
    tab.hover(member(name))
    wait(400ms)
  }

  expect chain_shown(tab) == "Hal Eve Dev Ana" and tab.count(css(".member.lit")) == 4
  expect [1, 2, 3, 4].map(step => text_of(tab, "[data-step='{step}']"))
    == ["Hal", "Eve", "Dev", "Ana"]

  tab.click("Web")
  tab.type("Number of circles", "0")
  tab.click("Lift out Dev")
  tab.click("Tables")
  tab.click("Seat everyone")
  expect tables_shown(tab) == ["Ana Ben Cleo Dev", "Eve Finn Gia Hal"]
  expect totals_shown(tab) == "8 of 8, 0, 12 of 13" and chain_shown(tab) == ""
}

test "on a phone, every name at the tables is whole and of full size" {
  set_time_limit(300s)
  tab = open_on(wedding_of(40, 1, has_surnames: true))
  tab.resize(360, 740)
  for button in ["Tables", "Seat everyone"] { tab.click(button) }
  expect not tab.overflows_horizontally(css("html, #room, .table-card"))
  for name in tab.texts(css(".member")) { expect tab.bounding_box(member(name)).height >= 24.0 }
}

test "no run of clicks and keys breaks the tables" {
  set_time_limit(120s)
  tab = open_seated()
  enter(tab, "Ana comes with Ivy")
  tab.run_random_steps(100)
}

test "“Not seated” gives every reason that holds, and none once a table has room" {
  set_time_limit(120s)
  tab = open_tables("Ana comes with Ben and Cleo\nDev, Eve, Finn", 1, 2)
  tab.click("Seat everyone")
  expect totals_shown(tab).starts_with("2 of 6, 0,") and tab.count(css(".introducer")) == 0
  expect tab.texts(css(".obstacles p")) == [
    "No table is large enough for Ana, Ben and Cleo, who need 3 seats.",
    "Every seat is taken. Add a table, or more seats.",
  ]

  everyone = "Ana Ben Cleo Dev Eve Finn"
  tab.click("Remove table 1")
  expect waiting_shown(tab) == everyone and not tab.is_visible("Seats at all tables")
  expect text_of(tab, ".obstacles p") == "There are no tables. Add one."

  tab.click("Add a table")
  expect text_of(tab, ".free") == "8 free" and tab.is_visible("Seats at all tables")
  expect waiting_shown(tab) == everyone and text_of(tab, ".obstacles p") == ""
}

test "the plan follows newcomers, new households, a rename and a removal" {
  set_time_limit(120s)
  tab = open_seated()
  for sentence in ["Ana comes with Ivy", "Jo knows Ben"] { enter(tab, sentence) }
  with_ivy: List<Text> = ["Ana Ben Cleo Dev Ivy", "Eve Finn Gia Hal"]
  expect tables_shown(tab) == with_ivy
    and waiting_shown(tab) == "Jo"
    and text_of(tab, ".unseated") == ""

  enter(tab, "Dev comes with Eve")
  expect waiting_shown(tab) == "Dev Eve Jo"
  expect text_of(tab, ".unseated").starts_with("Dev and Eve are now under “Not seated”.")
  tab.click("Undo")
  expect tables_shown(tab) == with_ivy and text_of(tab, ".unseated") == ""

  tab.click(member("Ben"))
  rename_to(tab, "Bo")
  tab.click(member("Cleo"))
  tab.click("Remove from the list")
  tab.reload()
  tab.click("Tables")
  expect tables_shown(tab) == ["Ana Bo Dev Ivy", "Eve Finn Gia Hal"] and waiting_shown(tab) == "Jo"
}

test "a household keeps its ties and table through Edit as text, and comes apart on a card" {
  set_time_limit(120s)
  tab = open_with("Ana comes with Ben\nBen comes with Cleo")
  pick_pair(tab, "Ana", "Cleo")
  expect text_of(tab, ".tally") == "3 guests, 2 friendships" and chain_shown(tab) == "Ana Ben Cleo"
  for button in ["Tables", "Seat everyone"] { tab.click(button) }
  expect tab.count(css(".household")) == 1

  add_in_editor(tab, "Dev")
  tab.click("Save")
  expect tab.count(css("#table-1 .household")) == 1 and tables_shown(tab) == ["Ana Ben Cleo"]
  expect text_of(tab, ".tally") == "4 guests, 2 friendships" and waiting_shown(tab) == "Dev"

  tab.click(member("Ben"))
  tab.click("Remove: Cleo")
  expect tables_shown(tab) == ["Ana Ben Cleo"]
  for button in ["Move Cleo", "Unseat"] { tab.click(button) }
  expect tables_shown(tab) == ["Ana Ben"] and waiting_shown(tab) == "Cleo Dev"
  enter(tab, "Ana knows Ben with Cleo")
  expect text_of(tab, ".refused").starts_with("“Ben with Cleo” doesn’t look like a name.")
}

test "the page names those whom Edit as text or a merge unseats, but not the sample's Tom" {
  set_time_limit(120s)
  tab = open_still()
  for button in ["Tables", "Seat everyone"] { tab.click(button) }
  enter(tab, "Tom knows Ana")
  expect waiting_shown(tab) == "Ana Tom" and text_of(tab, ".unseated") == ""

  save_list(tab, seated("Ana comes with Ben\nCleo, Dev, Eve", 2, ["Ana", "Cleo Dev"]))
  add_in_editor(tab, "Dev comes with Eve")
  tab.click("Save")
  expect text_of(tab, ".unseated").starts_with("Dev and Eve are")
  tab.click(member("Ben"))
  tab.type("Name", "Cleo")
  tab.click("Merge")
  expect text_of(tab, ".unseated").starts_with("Ana and Cleo are")
}
