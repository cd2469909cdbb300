import json
import test_tabs { BrowserTab, TabStorageArea, css, open_blank_tab, open_tab, wait }
import ./helpers/pages {
  asks_before_reload, chain_shown, dot, enter, open_card, open_editor, open_still, open_with,
  pick_pair, rename_to, text_of,
}
import ./helpers/stored { save_json, save_list, save_unheard, stored_json, stored_party }
import ./reading { read_addition, read_party }
import ./writing { write_party }

with test_tabs

test "the hosts start their own list, and it's there when they come back" {
  tab = open_still()
  tab.click("Start your own")
  expect tab.is_visible("Nobody’s here yet") and tab.is_focused("Who knows whom?")
  enter(tab, "Ana knows Ben")
  tab.type("Who knows whom?", "ana, ben, Cleo and Dev know each other")
  expect text_of(tab, "#sentence-hint") == "Adds 5 friendships, and invites Cleo and Dev."
  tab.click("Add")
  tab.click("Add")
  tab.type("Who knows whom?", "Ben knows Ana")
  expect text_of(tab, "#sentence-hint") == "That’s on the list already."

  tab.reload()
  expect text_of(tab, ".tally") == "4 guests, 6 friendships"
  expect text_of(tab, ".guest") == "Ana | Ben | Cleo | Dev"
}

test "half a sentence is kept for mending, and adds nobody" {
  tab = open_with("Ana")
  enter(tab, "Ben knows Cleo\nDev knows")
  expect text_of(tab, ".refused") == "Line 2: Say who it is that they know."
  expect tab.value("Who knows whom?") == "Ben knows Cleo\nDev knows"
  expect text_of(tab, ".tally") == "1 guest, 0 friendships"
}

test "the chain follows each change, undo and redo, even while the guests are moving" {
  tab = open_with("Ben knows Cleo\nDev knows Eve")
  pick_pair(tab, "Ben", "Eve")
  expect text_of(tab, ".verdict").starts_with("No chain of friends joins Ben to Eve.")
  enter(tab, "Ana knows Cleo and Dev")
  expect chain_shown(tab) == "Ben Cleo Ana Dev Eve"
  wait(600ms)
  tab.click("Undo")
  expect chain_shown(tab) == ""
  wait(600ms)
  tab.click("Redo")
  expect chain_shown(tab) == "Ben Cleo Ana Dev Eve" and tab.is_disabled("Redo")
}

test "the last 100 changes can be undone, and an undo is saved" {
  set_time_limit(120s)
  tab = open_with("G0")
  tab.click(dot("G0"))
  for number in 1..=101 { rename_to(tab, "G{number}") }

  for _ in 0..100 { tab.click("Undo") }
  expect tab.is_disabled("Undo")
  tab.reload()
  expect text_of(tab, ".guest") == "G1"
}

test "work on a large party is dropped if the list changes before it's done" {
  set_time_limit(120s)
  tab = open_with("Ben knows Ana and Cleo")
  pick_pair(tab, "Ana", "Cleo")
  crowd = List.filled_by(28, number => "G{number}").join(", ")
  enter(tab, "Ana, Cleo, {crowd} know each other")
  expect tab.is_visible("Finding the circles…")
  tab.click("Undo")
  wait(2s)
  expect not tab.is_visible("Finding the circles…")
  expect chain_shown(tab) == "Ana Ben Cleo" and text_of(tab, ".guest.indispensable") == "Ben"
}

test "the list is edited as text, and downloaded" {
  tab = open_with("Ben knows Ana and Cleo")
  open_editor(tab)
  expect tab.value("Sentences") == "Ana knows Ben\nBen knows Cleo\n"
  tab.type("Sentences", "Ana\nknows Dev")
  tab.click("Save")
  expect tab.is_visible("Line 2, “knows Dev”: Put a name before “knows”.")
  tab.type("Sentences", "Ana\nEve knows Dev")
  tab.press("escape")
  tab.click("Save")
  tab.click("List")
  tab.click("Download")
  expect tab.downloads().map(file => file.text()) == ["Ana\nDev knows Eve\n"]
}

test "the hosts' own list is replaced only if they agree" {
  tab = open_with("Ana")
  for (answer, guests) in [("Cancel", 1), ("Replace", 40)] {
    tab.click("List")
    tab.click("Load the sample")
    tab.click(answer)
    expect tab.count(css(".guest")) == guests
  }

  tab.click("Undo")
  expect text_of(tab, ".guest") == "Ana"
}

test "two hosts in two tabs add to one list, and neither can undo the other's work" {
  set_time_limit(120s)
  first = open_with("Ana knows Ben")
  second = open_still()
  first.type("Who knows whom?", "Dev knows Ana")
  enter(second, "Cleo knows Ben")
  expect first.is_disabled("Undo")

  open_editor(second)
  first.click("Add")
  expect text_of(first, ".tally") == "4 guests, 3 friendships"
  expect second.is_visible("Another tab has changed the list. Saving replaces that.")
}

test "a tab that missed another's save doesn't erase it" {
  tab = open_with("Ana knows Ben")
  save_unheard(tab, read_party("Ana knows Ben and Cleo"))
  enter(tab, "Dev")
  tab.reload()
  expect text_of(tab, ".guest") == "Ana | Ben | Cleo | Dev"
}

type Change = add | remove | rename | befriend | unfriend | undo | redo | edit_text | empty_and_undo

fn take_step(tab: BrowserTab, step: Change) {
  match step {
    :add => enter(tab, "Eve knows dev")
    :remove => tab.click("Remove from the list")
    :rename => rename_to(tab, "Anna")
    :befriend => {
      tab.type("Knows", "cl")
      tab.click(css("[role=option]", text: "Cleo"))
    }
    :unfriend => tab.click("Remove: Ben")
    :undo => if tab.is_enabled("Undo") { tab.click("Undo") }
    :redo => if tab.is_enabled("Redo") { tab.click("Redo") }
    :edit_text => for button in ["List", "Edit as text", "Save"] { tab.click(button) }
    :empty_and_undo => for button in ["List", "Start an empty list", "Replace", "Undo"] {
      tab.click(button)
    }
  }
}

test "every change gives the same list, whether or not the tab had heard of the last save" {
  set_time_limit(300s)
  step = each(Change.all)
  var saved_lists = List<Text>()
  for is_heard in [true, false] {
    tab = open_tab("/", browser: "heard {is_heard}")
    tab.click("Start your own")
    for sentence in ["Ana knows Ben and Flo", "Cleo", "Zed"] { enter(tab, sentence) }
    tab.click("Undo")
    open_card(tab, "Ana")

    theirs = read_party("Ana knows Ben and Dev\nCleo knows Dev\nFlo")
    save_list(tab, theirs, is_heard: is_heard)
    take_step(tab, step)
    saved_lists.push(write_party(stored_party(tab)))
    while tab.is_enabled("Undo") { tab.click("Undo") }
    expect text_of(tab, ".tally") == "5 guests, 3 friendships"
  }

  expect saved_lists[1] == saved_lists[0]
  expect saved_lists[1].contains("Cleo knows Dev")
}

// A test can't kill its browser, but only this area is written to the disk at once.
test "the list is saved where it outlasts a crash" {
  tab = open_with("Ana knows Ben")
  expect stored_json(tab) == json.encode(read_party("Ana knows Ben"))
}

test "the browser asks before it drops sentences that weren't added" {
  is_added = each(false, true)
  tab = open_with("Ana")
  tab.type("Who knows whom?", "Ben knows Cleo")
  if is_added { tab.click("Add") }
  expect asks_before_reload(tab) == not is_added
}

test "the browser asks before it drops edited text" {
  set_time_limit(120s)
  is_edited = each(true, false)
  tab = open_with("Ana")
  open_editor(tab)
  if is_edited { tab.type("Sentences", "Ana knows Ben") }
  expect asks_before_reload(tab) == is_edited
}

test "the browser asks before it drops changes that couldn't be saved" {
  stays_full = each(true, false)
  tab = open_with("Ana")
  tab.set_storage_full(true)
  enter(tab, "Ben")
  tab.set_storage_full(stays_full)
  enter(tab, "Cleo")
  expect asks_before_reload(tab) == stays_full
  expect text_of(tab, ".guest") == if stays_full { "Ana" } else { "Ana | Ben | Cleo" }
}

test "a saved list that can't be read is reported" {
  tab = open_still()
  save_json(tab, "[")
  tab.reload()
  expect text_of(tab, ".sample").starts_with("Your saved list couldn’t be read.")
}

fn open_after_earlier_version(saved_text: Str) -> BrowserTab {
  tab = open_blank_tab()
  save_json(tab, saved_text, area: :local)
  tab.visit("/")
  tab
}

test "a list that an earlier version saved is carried on, and doesn't come back once replaced" {
  tab = open_after_earlier_version(
    `{"guests":["Ana","Ben"],"friendships":[{"first":"Ana","second":"Ben"}]}`
  )
  expect text_of(tab, ".tally") == "2 guests, 1 friendship"
  enter(tab, "Cleo knows Ben")
  tab.reload()
  expect text_of(tab, ".tally") == "3 guests, 2 friendships"
  for button in ["List", "Start an empty list", "Replace"] { tab.click(button) }
  tab.reload()
  expect text_of(tab, ".tally") == "0 guests, 0 friendships"
}

test "an earlier version's list that can't be read is reported, and kept" {
  tab = open_after_earlier_version("[")
  expect text_of(tab, ".sample").starts_with("Your saved list couldn’t be read.")
  for button in ["Start your own", "Undo"] { tab.click(button) }
  expect text_of(tab, ".sample").starts_with("This is a sample wedding.")
  expect stored_json(tab, area: :local) == "["
}

test "a saved friendship with someone who isn't invited never becomes a real one" {
  tab = open_still()
  damaged = `{"guests":["Ana"],"friendships":[{"first":"Ana","second":"Ben"}]}`
  save_json(tab, damaged)
  tab.reload()
  expect text_of(tab, ".sample").starts_with("Your saved list couldn’t be read.")

  tab.click("Start your own")
  enter(tab, "Ana, Ben")
  expect text_of(tab, ".tally") == "2 guests, 0 friendships"
  expect tab.stored(:unsent, "party.unread") == damaged
}

// The last two come in one order as UTF-8, and in the other as JavaScript's UTF-16.
test "a list with names from all over Unicode is there after a reload" {
  tab = open_with("ana, Zoë, 美咲, ﾕｷ and 𠮷田 know each other")
  tab.reload()
  expect text_of(tab, ".tally") == "5 guests, 10 friendships"
}

test "a new list starts with nobody chosen, even if it shares a name with the last" {
  tab = open_still()
  tab.click(dot("Tom"))
  tab.click("Start your own")
  enter(tab, "Tom knows Ana")
  expect tab.value("First guest") == "" and tab.is_visible("Circles of friends")
}

// No sentence gives such names now, but a saved list may have them.
fn open_with_saved_friends(first: Str, second: Str) -> BrowserTab {
  tab = open_still()
  template =
    `{"guests":["Ana","FIRST","SECOND"],"friendships":[{"first":"FIRST","second":"SECOND"}]}`
  save_json(tab, template.replace("FIRST", first).replace("SECOND", second))
  tab.reload()
  wait(2s)
  tab
}

test "a saved phantom is still there, and can be renamed, merged or removed" {
  tab = open_with_saved_friends("Cleo", "his wife")
  for (typed, button, guests, tally) in [
    ("Eve", "Rename", "Ana | Cleo | Eve", "3 guests, 1 friendship"),
    ("Ana", "Merge", "Ana | Cleo", "2 guests, 1 friendship"),
    ("his wife", "Remove from the list", "Ana | Cleo", "2 guests, 0 friendships"),
  ] {
    expect text_of(tab, ".guest") == "Ana | Cleo | his wife"
    open_card(tab, "his wife")
    tab.type("Name", typed)
    tab.click(button)
    expect text_of(tab, ".guest") == guests and text_of(tab, ".tally") == tally
    if tab.is_visible("All guests") { tab.click("All guests") }
    tab.click("Undo")
  }
}

test "saving untouched text keeps the saved names that a sentence would shorten" {
  set_time_limit(120s)
  tab = open_with_saved_friends("Ana already", "Ben!")
  open_editor(tab)
  tab.click("Save")
  expect tab.count(css(".editor")) == 0
  expect text_of(tab, ".guest") == "Ana | Ana already | Ben!"
}

test "a saved list that grew out of the sample is the hosts' own, and they're told what's in it" {
  set_time_limit(120s)
  area = each(TabStorageArea.local, TabStorageArea.unsent)
  tab = open_tab("/")
  save_list(tab, read_addition("Ana knows Tom", sample_party()), area: area)
  tab.reload()
  expect text_of(tab, ".tally") == "41 guests, 89 friendships"
  enter(tab, "Ben knows Sam")
  expect text_of(tab, ".tally") == "42 guests, 90 friendships"
  pick_pair(tab, "Ana", "Ben")
  expect chain_shown(tab) == "Ana Tom Noor Sam Ben"
  expect text_of(tab, ".sample")
    == "This list still has 88 made-up friendships from the sample. Start your own"

  tab.click("Start your own")
  tab.click("Replace")
  enter(tab, "Ana knows Tom\nTom knows Noor")
  expect text_of(tab, ".sample") == ""
}

test "two hosts who both begin on the sample keep each other's first sentence" {
  first = open_tab("/")
  second = open_tab("/")
  first.type("Who knows whom?", "Ana knows Ben")
  enter(second, "Cleo knows Tom")
  expect text_of(first, "#sentence-hint") == "Adds 1 friendship, and invites Ana and Ben."
  first.click("Add")
  expect text_of(second, ".guest") == "Ana | Ben | Cleo | Tom"
}

test "a tab that still shows the sample adds to the list that it missed being started" {
  area = each(TabStorageArea.unsent, TabStorageArea.local)
  tab = open_tab("/")
  save_unheard(tab, read_party("Cleo knows Tom"), area: area)
  enter(tab, "Ana knows Ben")
  expect text_of(tab, ".guest") == "Ana | Ben | Cleo | Tom"
  tab.click("Undo")
  expect text_of(tab, ".guest") == "Cleo | Tom"
}

test "a list that replaced the sample is the hosts' own, even if it couldn't be saved" {
  tab = open_tab("/")
  for button in ["List", "Load the sample"] { tab.click(button) }
  tab.set_storage_full(true)
  for sentence in ["Ana", "Ben"] { enter(tab, sentence) }
  expect text_of(tab, ".guest") == "Ana | Ben"
}

// Stet's storage goes on refusing such a tab's saves until it's reloaded.
test "a tab that couldn't save its change to the sample doesn't erase a list that another started" {
  set_time_limit(120s)
  first = open_still()
  first.set_storage_full(true)
  first.click(dot("June"))
  first.click("Remove from the list")
  first.set_storage_full(false)
  enter(open_tab("/"), "Cleo knows Tom")
  enter(first, "Ana knows Ben")
  expect first.is_visible("Your changes couldn't be saved on this device.")
  expect asks_before_reload(first) and text_of(first, ".guest") == "Cleo | Tom"
}
