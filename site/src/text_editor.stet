// Edit as text: the dialog in which the whole list is rewritten as sentences.
import extra/code_view
import widgets/dialog
import ./guest_list { OutOfDate }
import ./leaving { AskBeforeLeaving }
import ./party { Party }
import ./plus_one_seats { NoSeat }
import ./saved_list { ListAsText, SavedList }
import ./wording { describe_no_seat, listed }

// With more bytes than this, reading the text at each keystroke would hold up the typing.
const long_text = 8000

pub view TextEditor(on.close) {
  var opened = ListAsText(guest_list.current)
  var text = @opened.text
  var problem = ""

  // The text whose changes are on show. Save waits until that's the text in the field.
  var settled_text = @text

  task settle {
    restart on @text

    if @text.size > long_text { await sleep(300ms) }
    @settled_text = @text
  }

  fn list_to_save() -> SavedList { guest_list.current.rewritten_as(@settled_text, @opened) }

  live outcome: SavedList? = list_to_save() catch _ { none }

  fn save() {
    next = list_to_save() catch line {
      @problem = "Line {line.number}, “{line.text}”: {line.mistake.advice()}"
      return
    }

    guest_list.save_edited(next) catch refusal {
      match refusal {
        NoSeat(no_seat) => @problem = describe_no_seat(no_seat)
        // The editor now warns of the other tab's change, and Save can be pressed again.
        OutOfDate(_) => {}
      }

      return
    }

    on.close()
  }

  if @text != @opened.text { <AskBeforeLeaving/> }

  // Escape is also how the keyboard leaves the field, so it mustn't throw away what was typed.
  <dialog.AlertDialog
    class="editor"
    aria-label="Edit the list as text"
    on.close={if @text == @opened.text { on.close() }}
  >
    <form on.submit={save()}>
      <h2>"The whole list"</h2>
      <p class="muted">"Put one sentence on each line. A name by itself invites that guest."</p>
      <code_view.CodeField aria-label="Sentences" value={edit @text}/>
      <div class="changes" role="status">
        if @outcome is some(next) {
          <GuestChanges before={guest_list.party} after={next.party()}/>
        }
      </div>
      if not @problem.is_empty() { <p class="alert danger" role="alert">{@problem}</p> }
      if not guest_list.current.is_same_list_as(@opened.list) {
        <p class="alert warning" role="alert">
          "Another tab has changed the list. Saving replaces that."
        </p>
      }
      <footer>
        <button type="button" on.click={on.close()}>"Cancel"</button>
        <button class="primary" disabled={@settled_text != @text}>"Save"</button>
      </footer>
    </form>
  </dialog.AlertDialog>
}

view GuestChanges(before: Party, after: Party) {
  leaving = before.names_missing_from(after)
  arriving = after.names_missing_from(before)

  // A long list scrolls, so the keyboard has to be able to reach it.
  if not leaving.is_empty() {
    <p class="leaving" tabindex="0">
      <strong>"{leaving.size.with_noun("guest", "guests")} would leave:"</strong>
      " {listed(leaving)}."
    </p>
  }
  if not arriving.is_empty() {
    <p class="arriving" tabindex="0">
      <strong>"{arriving.size.with_noun("guest", "guests")} would be new:"</strong>
      " {listed(arriving)}."
    </p>
  }
}
