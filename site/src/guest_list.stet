// The party that the page is about. It's saved in the browser, and every change can be undone.
import storage
import extra/undo { History }
import ./party { Party }
import ./sample { sample_party }

var history = History<Party>.new(max_steps: 100)

live sample = sample_party()

// An undo would erase what another tab has done, so its change ends the history here.
live saved = storage.slot("party", @sample, on.outside_change: @history.clear())

pub live party = @saved.value
pub live is_sample = @party == @sample
pub live is_unreadable = @saved.is_unreadable
pub live can_undo = @history.can_undo()
pub live can_redo = @history.can_redo()

pub fn replace_with(next: Party) {
  if next == @party { return }
  @history.record(@party)
  @saved.set(next)
}

pub fn undo_change() {
  var earlier = copy @party
  if @history.undo(edit earlier) { @saved.set(earlier) }
}

pub fn redo_change() {
  var later = copy @party
  if @history.redo(edit later) { @saved.set(later) }
}
