// How the list is kept in the browser's storage. See also undo.tests and other_tabs.tests.
import json
import test_tabs { BrowserTab, open_blank_tab }
import ./helpers/pages { asks_before_reload, enter, open_still, open_with, text_of }
import ./helpers/stored { save_json, stored_json }
import ./reading { read_party }

with test_tabs

test "the hosts start their own list, and it's there when they come back" {
  tab = open_still()
  tab.click("Start your own")
  expect tab.is_visible("Nobody’s here yet") and tab.is_focused("Who knows whom?")
  enter(tab, "Ana knows Ben")
  tab.type("Who knows whom?", "ana, ben, Cleo and Dev know each other")
  expect text_of(tab, "#sentence-hint") == "Adds 5 friendships, and invites Cleo and Dev."
  tab.click("Add")
  tab.click("Add")
  tab.type("Who knows whom?", "Ben knows Ana")
  expect text_of(tab, "#sentence-hint") == "That’s on the list already."

  tab.reload()
  expect text_of(tab, ".tally") == "4 guests, 6 friendships"
  expect text_of(tab, ".guest") == "Ana | Ben | Cleo | Dev"
}

// A test can't kill its browser, but only this area is written to the disk at once.
test "the list is saved where it outlasts a crash" {
  tab = open_with("Ana knows Ben")
  expect stored_json(tab) == json.encode(read_party("Ana knows Ben"))
}

test "the browser asks before it drops changes that couldn't be saved" {
  stays_full = each(true, false)
  tab = open_with("Ana")
  tab.set_storage_full(true)
  enter(tab, "Ben")
  tab.set_storage_full(stays_full)
  enter(tab, "Cleo")
  expect asks_before_reload(tab) == stays_full
  expect text_of(tab, ".guest") == if stays_full { "Ana" } else { "Ana | Ben | Cleo" }
}

test "a saved list that can't be read is reported" {
  tab = open_still()
  save_json(tab, "[")
  tab.reload()
  expect text_of(tab, ".sample").starts_with("Your saved list couldn’t be read.")
}

fn open_after_earlier_version(saved_text: Str) -> BrowserTab {
  tab = open_blank_tab()
  save_json(tab, saved_text, area: :local)
  tab.visit("/")
  tab
}

test "a list that an earlier version saved is carried on, and doesn't come back once replaced" {
  tab = open_after_earlier_version(
    `{"guests":["Ana","Ben"],"friendships":[{"first":"Ana","second":"Ben"}]}`
  )
  expect text_of(tab, ".tally") == "2 guests, 1 friendship"
  enter(tab, "Cleo knows Ben")
  tab.reload()
  expect text_of(tab, ".tally") == "3 guests, 2 friendships"
  for button in ["List", "Start an empty list", "Replace"] { tab.click(button) }
  tab.reload()
  expect text_of(tab, ".tally") == "0 guests, 0 friendships"
}

test "an earlier version's list that can't be read is reported, and kept" {
  tab = open_after_earlier_version("[")
  expect text_of(tab, ".sample").starts_with("Your saved list couldn’t be read.")
  for button in ["Start your own", "Undo"] { tab.click(button) }
  expect text_of(tab, ".sample").starts_with("This is a sample wedding.")
  expect stored_json(tab, area: :local) == "["
}

test "a saved friendship with someone who isn't invited never becomes a real one" {
  tab = open_still()
  damaged = `{"guests":["Ana"],"friendships":[{"first":"Ana","second":"Ben"}]}`
  save_json(tab, damaged)
  tab.reload()
  expect text_of(tab, ".sample").starts_with("Your saved list couldn’t be read.")

  tab.click("Start your own")
  enter(tab, "Ana, Ben")
  expect text_of(tab, ".tally") == "2 guests, 0 friendships"
  expect tab.stored(:unsent, "party.unread") == damaged
}

// The last two come in one order as UTF-8, and in the other as JavaScript's UTF-16.
test "a list with names from all over Unicode is there after a reload" {
  tab = open_with("ana, Zoë, 美咲, ﾕｷ and 𠮷田 know each other")
  tab.reload()
  expect text_of(tab, ".tally") == "5 guests, 10 friendships"
}
