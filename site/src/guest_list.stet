// The party that the page is about. It's saved in the browser, and every change can be undone.
import storage
import extra/undo { History }
import ./party { Party }
import ./sample { sample_party }
import ./sentences { read_party }

var history = History<Party>.new(max_steps: 100)

live sample = sample_party()

// Earlier versions of the page saved the list here. It's used until the first change, and only
// read.
live older = storage.slot("party", @sample)

// This area outlasts a crash. An undo would erase what another tab has done, so its change ends the
// history here.
live saved = storage.slot("party", @older.value, area: :unsent, on.outside_change: @history.clear())

pub live party = @saved.value
pub live is_sample = @party == @sample
pub live is_unreadable = @saved.is_unreadable or (@saved.found is none and @older.is_unreadable)
pub live is_unsaved = @saved.has_failed
pub live can_undo = @history.can_undo()
pub live can_redo = @history.can_redo()

// Changes the list that's saved, which is newer than `party` if this tab has missed a save.
fn change<R: Owned, E>(make_change: pure fn(edit Party) -> R fails E) -> R fails E {
  (before, outcome) = @saved.change(newest => {
    untouched = copy newest
    (untouched, make_change(edit newest))
  })

  if before != @party { @history.record(before) }
  outcome
}

// Fails, and changes nothing, if a line is refused.
pub fn add(text: Str) { change(list => list = read_party(text, onto: copy list)) }

pub fn remove(name: Str) { change(list => list.remove(name)) }

pub fn rename(name: Str, typed: Str) -> Text { change(list => list.rename(name, typed)) }

// Only the friendships that differ from those on show are made or ended.
pub fn set_friends(name: Str, friends: [Text]) {
  seen = @party.friends_of(name)
  change(list => {
    for added in friends.filter(friend => not seen.has(friend)) { list.befriend(name, added) }
    for dropped in seen.filter(friend => not friends.has(friend)) { list.unfriend(name, dropped) }
  })
}

pub fn replace_with(next: Party) { change(list => list = copy next) }

// Returns false, and shows the newer list instead, if this tab has missed a save.
fn save_over_seen(next: Party) -> Bool {
  seen = copy @party
  @saved.change(newest => {
    if newest != seen { return false }
    newest = copy next
    true
  })
}

// For an edited copy of the list. Returns false if `save_over_seen` refuses it.
pub fn replace_seen_with(next: Party) -> Bool {
  seen = copy @party
  if next == seen { return true }
  if not save_over_seen(next) { return false }
  @history.record(seen)
  true
}

pub fn undo_change() {
  var earlier = copy @party
  if @history.undo(edit earlier) { _ = save_over_seen(earlier) }
}

pub fn redo_change() {
  var later = copy @party
  if @history.redo(edit later) { _ = save_over_seen(later) }
}
