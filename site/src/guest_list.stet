// The party that the page is about, and its plan. They're saved in the browser, and every change
// can be undone. A change that's refused always fails, and changes nothing. Its caller says why.
import storage
import extra/undo { History }
import widgets/toasts
import ./arranging { Step }
import ./card_edits { CardEdit }
import ./chart { Chart }
import ./party { Party }
import ./plus_one_seats { NoSeat }
import ./reading { BadLine }
import ./refusals { Refusal, refuse_if_gone }
import ./sample { sample_party }
import ./saved_list { SavedList }
import ./wording { describe_emptied_tables }

var history = History<SavedList>.new(max_steps: 100)

// Earlier versions of the page saved the list here. It's used until the first change, and only
// read.
live older = storage.slot("party", sample_party())

// This area outlasts a crash. An undo would erase what another tab has done, so its change ends the
// history here.
live saved = storage.slot(
  "party",
  SavedList.unmarked(@older.value),
  area: :unsent,
  on.outside_change: @history.clear(),
)

pub live current = @saved.value
pub live party: Party = @current.party()
pub live chart = Chart(@party, @current.plan())
pub live is_sample = @current.is_sample()
pub live is_unreadable = @saved.is_unreadable or (@saved.found is none and @older.is_unreadable)
pub live is_unsaved = @saved.has_failed
pub live can_undo = @history.can_undo()
pub live can_redo = @history.can_redo()

data Unseating { names: List<Text>, in_list: SavedList }

var last_unseating: Unseating? = none

// Those whom the last edit unseated, for as long as nothing else has changed.
pub live unseated: List<Text> = if @last_unseating is some(last) and last.in_list == @current {
  last.names
} else {
  []
}

// Every change but Undo and Redo is made here, and is one step to undo. It's made to the list
// that's saved, which is newer than `current` if this tab has missed a save.
fn change<R: Owned, E>(make_change: pure fn(edit SavedList) -> R fails E) -> R fails E {
  @older.read_again()
  (outcome, names, before) = @saved.change(newest => {
    untouched = copy newest
    made = make_change(edit newest)
    (made, newest.unseated_since(untouched), untouched)
  })

  if before != @current { @history.record(before) }
  if not names.is_empty() { @last_unseating = Unseating { names, in_list: @current } }
  outcome
}

// For "Who knows whom?". Returns whether the text replaced the sample.
pub fn add(text: Str) -> Bool fails BadLine | NoSeat {
  change(list => {
    was_sample = list.is_sample()
    list = list.with_text(text)
    was_sample and not list.is_sample()
  })
}

// This tab had missed a change to the list, and now shows it.
pub data OutOfDate {}

// For Edit as text. The edited copy takes on the newest plan.
pub fn save_edited(edited: SavedList) fails OutOfDate | NoSeat {
  seen = copy @current
  if edited.is_same_list_as(seen) { return }
  was_up_to_date = change(list => {
    if not list.is_same_list_as(seen) { return false }
    list = list.edited_to(edited.party(), edited.is_sample())
    true
  })

  if not was_up_to_date { fail OutOfDate {} }
}

// For loading the sample, or starting an empty list. The plan goes too.
pub fn replace_with(next: SavedList) { change(list => list = copy next) }

pub fn edit_card(name: Str, card_edit: CardEdit) fails Refusal {
  change(list => list = list.after_card_edit(name, card_edit))
}

// Returns the name that the guest now goes by.
pub fn rename(name: Str, typed: Str) -> Text fails Refusal {
  change(list => {
    refuse_if_gone(list.party(), [name])
    list.rename(name, typed)
  })
}

// For every step in the plan. If too few seats empty a table, the hosts are warned.
pub fn arrange(step: Step) fails Refusal {
  warning = change(list => {
    before = replace(edit list, list.after(step))
    sets_seats = step is :set_seats(_, _) | :set_all_seats(_)
    if sets_seats { describe_emptied_tables(before.plan(), list.plan()) } else { none }
  })

  if warning is some(text) { toasts.show(text, kind: :warning, duration: 10s) }
}

pub fn undo_change() {
  var earlier = copy @current
  if @history.undo(edit earlier) { restore(earlier) }
}

pub fn redo_change() {
  var later = copy @current
  if @history.redo(edit later) { restore(later) }
}

// Saves a list from the history, and adds no step to it. If this tab has missed a save, it shows
// that list instead.
fn restore(list: SavedList) {
  seen = copy @current
  @older.read_again()
  @saved.change(newest => if newest == seen { newest = copy list })
}
