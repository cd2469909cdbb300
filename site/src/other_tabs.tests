// The page in two tabs at once, and in a tab that has missed another's save.
import test_tabs { BrowserTab, TabStorageArea, css, open_tab }
import ./helpers/pages {
  asks_before_reload, dot, enter, open_card, open_editor, open_seated, open_still, open_with,
  rename_to, table_button, text_of, waiting_shown,
}
import ./helpers/seatings { seated, shown }
import ./helpers/stored { save_list, save_unheard, stored_list, stored_party }
import ./reading { read_party }
import ./writing { write_party }

with test_tabs

test "two hosts in two tabs add to one list, and neither can undo the other's work" {
  set_time_limit(120s)
  first = open_with("Ana knows Ben")
  second = open_still()
  first.type("Who knows whom?", "Dev knows Ana")
  enter(second, "Cleo knows Ben")
  expect first.is_disabled("Undo")

  open_editor(second)
  first.click("Add")
  expect text_of(first, ".tally") == "4 guests, 3 friendships"
  expect second.is_visible("Another tab has changed the list. Saving replaces that.")
}

test "a tab that missed another's save doesn't erase it" {
  tab = open_with("Ana knows Ben")
  save_unheard(tab, read_party("Ana knows Ben and Cleo"))
  enter(tab, "Dev")
  tab.reload()
  expect text_of(tab, ".guest") == "Ana | Ben | Cleo | Dev"
}

type Change = add | remove | rename | befriend | unfriend | undo | redo | edit_text | empty_and_undo

fn make_change(tab: BrowserTab, change: Change) {
  match change {
    :add => enter(tab, "Eve knows dev")
    :remove => tab.click("Remove from the list")
    :rename => rename_to(tab, "Anna")
    :befriend => {
      tab.type("Knows", "cl")
      tab.click(css("[role=option]", text: "Cleo"))
    }
    :unfriend => tab.click("Remove: Ben")
    :undo => if tab.is_enabled("Undo") { tab.click("Undo") }
    :redo => if tab.is_enabled("Redo") { tab.click("Redo") }
    :edit_text => for button in ["List", "Edit as text", "Save"] { tab.click(button) }
    :empty_and_undo => for button in ["List", "Start an empty list", "Replace", "Undo"] {
      tab.click(button)
    }
  }
}

test "every change gives the same list, whether or not the tab had heard of the last save" {
  set_time_limit(300s)
  change = each(Change.all)
  var saved_lists = List<Text>()
  for is_heard in [true, false] {
    tab = open_tab("/", browser: "heard {is_heard}")
    tab.click("Start your own")
    for sentence in ["Ana knows Ben and Flo", "Cleo", "Zed"] { enter(tab, sentence) }
    tab.click("Undo")
    open_card(tab, "Ana")

    theirs = read_party("Ana knows Ben and Dev\nCleo knows Dev\nFlo")
    save_list(tab, theirs, is_heard: is_heard)
    make_change(tab, change)
    saved_lists.push(write_party(stored_party(tab)))
    while tab.is_enabled("Undo") { tab.click("Undo") }
    expect text_of(tab, ".tally") == "5 guests, 3 friendships"
  }

  expect saved_lists[1] == saved_lists[0]
  expect saved_lists[1].contains("Cleo knows Dev")
}

test "two hosts who both begin on the sample keep each other's first sentence" {
  first = open_tab("/")
  second = open_tab("/")
  first.type("Who knows whom?", "Ana knows Ben")
  enter(second, "Cleo knows Tom")
  expect text_of(first, "#sentence-hint") == "Adds 1 friendship, and invites Ana and Ben."
  first.click("Add")
  expect text_of(second, ".guest") == "Ana | Ben | Cleo | Tom"
}

test "a tab that still shows the sample adds to the list that it missed being started" {
  area = each(TabStorageArea.unsent, TabStorageArea.local)
  tab = open_tab("/")
  save_unheard(tab, read_party("Cleo knows Tom"), area: area)
  enter(tab, "Ana knows Ben")
  expect text_of(tab, ".guest") == "Ana | Ben | Cleo | Tom"
  tab.click("Undo")
  expect text_of(tab, ".guest") == "Cleo | Tom"
}

// Stet's storage goes on refusing such a tab's saves until it's reloaded.
test "a tab that couldn't save its change to the sample doesn't erase a list that another started" {
  set_time_limit(120s)
  first = open_still()
  first.set_storage_full(true)
  first.click(dot("June"))
  first.click("Remove from the list")
  first.set_storage_full(false)
  enter(open_tab("/"), "Cleo knows Tom")
  enter(first, "Ana knows Ben")
  expect first.is_visible("Your changes couldn't be saved on this device.")
  expect asks_before_reload(first) and text_of(first, ".guest") == "Cleo | Tom"
}

test "two hosts arrange one plan, and neither can undo the other's work" {
  set_time_limit(120s)
  (first, second) = (open_seated(), open_tab("/"))
  for button in ["Move Ana", "Pin", "Move Ben"] { first.click(button) }
  for button in ["Tables", "Move Hal", "Unseat", "List", "Edit as text"] { second.click(button) }
  expect first.is_disabled("Undo")
  first.click("Unseat")
  second.type("Sentences", "{second.value("Sentences")}Ivy")
  expect second.count(css(".editor .alert")) == 0
  second.click("Save")
  for tab in [first, second] {
    expect waiting_shown(tab) == "Ben Hal Ivy" and text_of(tab, ".pinned .member") == "Ana"
  }
}

// The other tab has removed the first table, and seated Eve at the last.
test "a tab that missed another's save arranges the newest plan, and means the table that it showed" {
  set_time_limit(300s)
  ours = seated("Ana, Ben, Cleo, Dev, Eve", 2, ["Ana", "Ben", "Cleo"])
  theirs = ours.after(:remove_table(1)).after(:move("Eve", 3))
  cases: List<(List<Text>, Text)> = [
    (["Remove table 2"], "Cleo Eve*"),
    (["Move Dev", table_button(1)], "Ben | Cleo Eve*"),
    (["Move Dev", table_button(2)], "Ben Dev* | Cleo Eve*"),
    (["Move Dev", table_button(3)], "Ben | Cleo Eve*"),
    (["Move Ben", "Pin", "Undo"], "Ben | Cleo Eve*"),
  ]

  for (buttons, tables) in cases {
    tab = open_tab("/", browser: buttons.join(" "))
    save_list(tab, ours)
    tab.click("Tables")
    save_unheard(tab, theirs)
    for button in buttons { tab.click(button) }
    expect shown(stored_list(tab)) == tables
  }
}
