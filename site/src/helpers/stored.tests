// Writes and reads the list in the browser's storage. The page takes a write for another tab's
// save.
import json { Json }
import test_tabs { BrowserTab, TabStorageArea }
import ../party { Party }
import ../saved_list { SavedList }

const key = "party"

// The list is a SavedList, or a Party as an earlier version saved it.
pub fn save_list<T: Json>(
  tab: BrowserTab,
  list: T,
  area: TabStorageArea = :unsent,
  is_heard: Bool = true,
) {
  tab.store(area, key, json.encode(list), is_heard: is_heard)
}

// A tab that's frozen misses a save like this, and so does one whose own last save failed.
pub fn save_unheard<T: Json>(tab: BrowserTab, list: T, area: TabStorageArea = :unsent) {
  save_list(tab, list, area: area, is_heard: false)
}

// For what the page wouldn't write today, such as damaged text.
pub fn save_json(tab: BrowserTab, text: Str, area: TabStorageArea = :unsent) {
  tab.store(area, key, text)
}

pub fn stored_json(tab: BrowserTab, area: TabStorageArea = :unsent) -> Text {
  tab.stored(area, key) else panic("no list is stored")
}

pub fn stored_list(tab: BrowserTab) -> SavedList { json.decode<SavedList>(stored_json(tab)) }

// This reads it as an earlier version would.
pub fn stored_party(tab: BrowserTab) -> Party { json.decode<Party>(stored_json(tab)) }
