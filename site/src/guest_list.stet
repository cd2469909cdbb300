// The party that the page is about, and its plan. They're saved in the browser, and every change
// can be undone.
import storage
import extra/undo { History }
import widgets/toasts
import ./arranging { Step }
import ./card_edits { CardEdit }
import ./chart { Chart }
import ./party { Party }
import ./refusals { refuse_if_gone }
import ./sample { sample_party }
import ./saved_list { SavedList }
import ./wording { describe_emptied_tables }

var history = History<SavedList>.new(max_steps: 100)

// Earlier versions of the page saved the list here. It's used until the first change, and only
// read.
live older = storage.slot("party", sample_party())

// This area outlasts a crash. An undo would erase what another tab has done, so its change ends the
// history here.
live saved = storage.slot(
  "party",
  SavedList.unmarked(@older.value),
  area: :unsent,
  on.outside_change: @history.clear(),
)

pub live current = @saved.value
pub live party: Party = @current.party()
pub live chart = Chart(@party, @current.plan())
pub live is_sample = @current.is_sample()
pub live is_unreadable = @saved.is_unreadable or (@saved.found is none and @older.is_unreadable)
pub live is_unsaved = @saved.has_failed
pub live can_undo = @history.can_undo()
pub live can_redo = @history.can_redo()

// Changes the list that's saved, which is newer than `current` if this tab has missed a save.
fn change<R: Owned, E>(make_change: pure fn(edit SavedList) -> R fails E) -> R fails E {
  @older.read_again()
  (before, outcome) = @saved.change(newest => {
    untouched = copy newest
    (untouched, make_change(edit newest))
  })

  if before != @current { @history.record(before) }
  outcome
}

data Unseating { names: List<Text>, in_list: SavedList }

var last_unseating: Unseating? = none

// Those whom the last edit unseated, for as long as nothing else has changed.
pub live unseated: List<Text> = if @last_unseating is some(last) and last.in_list == @current {
  last.names
} else {
  []
}

// A change to the guests, which the plan follows.
fn edit_guests<R: Owned, E>(make_change: pure fn(edit SavedList) -> R fails E) -> R fails E {
  (outcome, names) = change(list => {
    earlier = copy list
    made = make_change(edit list)
    (made, list.unseated_since(earlier))
  })

  if not names.is_empty() { @last_unseating = Unseating { names, in_list: @current } }
  outcome
}

// Returns whether the text replaced the sample. Fails, and changes nothing, if a line is refused,
// or a plus-one has no seat.
pub fn add(text: Str) -> Bool {
  edit_guests(list => {
    was_sample = list.is_sample()
    list = list.with_text(text)
    was_sample and not list.is_sample()
  })
}

pub fn edit_card(name: Str, card_edit: CardEdit) {
  edit_guests(list => list = list.after_card_edit(name, card_edit))
}

// Returns the name that the guest now goes by.
pub fn rename(name: Str, typed: Str) -> Text {
  edit_guests(list => {
    refuse_if_gone(list.party(), [name])
    list.rename(name, typed)
  })
}

pub fn arrange(step: Step) {
  warning = change(list => {
    before = list.plan()
    list = list.after(step)
    if step is :set_seats(_, _) | :set_all_seats(_) {
      describe_emptied_tables(before, list.plan())
    } else {
      none
    }
  })

  if warning is some(text) { toasts.show(text, kind: :warning, duration: 10s) }
}

pub fn replace_with(next: SavedList) { change(list => list = copy next) }

// Returns false, and shows the newer list instead, if this tab has missed a save.
fn save_over_seen(next: SavedList) -> Bool {
  seen = copy @current
  @older.read_again()
  @saved.change(newest => {
    if newest != seen { return false }
    newest = copy next
    true
  })
}

// For an edited copy of the list, which takes on the newest plan. Returns false, and shows the
// newer list instead, if this tab has missed a change to the list. Fails if a plus-one has no seat.
pub fn replace_seen_with(next: SavedList) -> Bool {
  seen = copy @current
  if next.is_same_list_as(seen) { return true }
  edit_guests(list => {
    if not list.is_same_list_as(seen) { return false }
    list = list.edited_to(next.party(), next.is_sample())
    true
  })
}

pub fn undo_change() {
  var earlier = copy @current
  if @history.undo(edit earlier) { _ = save_over_seen(earlier) }
}

pub fn redo_change() {
  var later = copy @current
  if @history.redo(edit later) { _ = save_over_seen(later) }
}
