// What can be done to the list as a whole.
import browser
import icons { Icon }
import extra/code_view
import widgets/dialog
import widgets/menus
import ./guest_list { OutOfDate }
import ./leaving { AskBeforeLeaving }
import ./party { Party }
import ./plus_one_seats { NoSeat }
import ./pointing
import ./reading { read_replacement }
import ./sample { made_up_friendships }
import ./saved_list { SavedList }
import ./wording { describe_no_seat, listed }
import ./writing { write_party }

live sample_notice: Text? = if guest_list.is_sample {
  "This is a sample wedding."
} else {
  made_up_friendships(guest_list.party)
    .map(count => "This list still has {count} made-up friendships from the sample.")
}

pub view ListTools() {
  var is_editing = false
  live guests = guest_list.party.guest_count().with_noun("guest", "guests")
  live friendships = guest_list.party.friendship_count().with_noun("friendship", "friendships")

  <div class="tools">
    <p class="tally">"{@guests}, {@friendships}"</p>
    <button
      class="ghost icon"
      aria-label="Undo"
      data-tip="Undo"
      disabled={not guest_list.can_undo}
      on.click={guest_list.undo_change()}
    >
      <Icon name={icons.undo_2}/>
    </button>
    <button
      class="ghost icon"
      aria-label="Redo"
      data-tip="Redo"
      disabled={not guest_list.can_redo}
      on.click={guest_list.redo_change()}
    >
      <Icon name={icons.redo_2}/>
    </button>
    <menus.Menu class="ghost">
      view label() { "List" <Icon name={icons.chevron_down}/> }
      <menus.MenuItem on.click={@is_editing = true}>"Edit as text"</menus.MenuItem>
      <menus.MenuItem
        on.click={Files.download(File([write_party(guest_list.party)], "guests.txt"))}
      >
        "Download"
      </menus.MenuItem>
      <menus.MenuItem on.click={swap_for(SavedList.of_sample())}>"Load the sample"</menus.MenuItem>
      <menus.MenuItem on.click={swap_for(SavedList(Party()))}>"Start an empty list"</menus.MenuItem>
    </menus.Menu>
  </div>
  if @sample_notice is some(notice) {
    <p class="sample">
      if guest_list.is_unreadable { "Your saved list couldn’t be read. " }
      "{notice} "
      <button class="link" on.click={swap_for(SavedList(Party()))}>"Start your own"</button>
    </p>
  }
  if not guest_list.unseated.is_empty() {
    <p class="unseated alert warning" role="alert">
      "{listed(guest_list.unseated)} are now under “Not seated”. Their household sat apart, or outgrew its table."
    </p>
  }
  if guest_list.is_unsaved { <AskBeforeLeaving/> }
  if @is_editing { <TextEditor on.close={@is_editing = false}/> }
}

// The history doesn't outlast a reload, so this asks before it drops the hosts' own work.
action swap_for(next: SavedList) {
  skip if running

  if not guest_list.is_sample and guest_list.party.guest_count() > 0 {
    detail = "You can undo this until you close or reload the page."
    if not await dialog.confirm(
      "Replace your list?",
      detail: detail,
      accept: "Replace",
      is_destructive: true,
    ) {
      return
    }
  }

  guest_list.replace_with(next)
  pointing.clear()
  pointing.close_card()
  Window.focus("sentence")
}

// With more bytes than this, reading the text at each keystroke would hold up the typing.
const long_text = 8000

view TextEditor(on.close) {
  var opened_with = guest_list.current
  var text = write_party(guest_list.party)
  var problem = ""
  live opened_text = write_party(@opened_with.party())

  // The text whose changes are on show. Save waits until that's the text in the field.
  var settled_text = @text

  task settle {
    restart on @text

    if @text.size > long_text { await sleep(300ms) }
    @settled_text = @text
  }

  fn list_to_save() -> SavedList {
    var edited = read_replacement(@settled_text, guest_list.party)
    edited.respell_as_in(guest_list.party)

    // A saved list may have a name that doesn't read back the same, such as "Ben!".
    is_unchanged = @settled_text == @opened_text or edited == @opened_with.party()
    if is_unchanged { @opened_with } else { SavedList(edited) }
  }

  live outcome: SavedList? = list_to_save() catch _ { none }

  fn save() {
    next = list_to_save() catch line {
      @problem = "Line {line.number}, “{line.text}”: {line.mistake.advice()}"
      return
    }

    guest_list.save_edited(next) catch refusal {
      match refusal {
        NoSeat(no_seat) => @problem = describe_no_seat(no_seat)
        // The editor now warns of the other tab's change, and Save can be pressed again.
        OutOfDate(_) => {}
      }

      return
    }

    on.close()
  }

  if @text != @opened_text { <AskBeforeLeaving/> }

  // Escape is also how the keyboard leaves the field, so it mustn't throw away what was typed.
  <dialog.AlertDialog
    class="editor"
    aria-label="Edit the list as text"
    on.close={if @text == @opened_text { on.close() }}
  >
    <form on.submit={save()}>
      <h2>"The whole list"</h2>
      <p class="muted">"Put one sentence on each line. A name by itself invites that guest."</p>
      <code_view.CodeField aria-label="Sentences" value={edit @text}/>
      <div class="changes" role="status">
        if @outcome is some(next) {
          <GuestChanges before={guest_list.party} after={next.party()}/>
        }
      </div>
      if not @problem.is_empty() { <p class="alert danger" role="alert">{@problem}</p> }
      if not guest_list.current.is_same_list_as(@opened_with) {
        <p class="alert warning" role="alert">
          "Another tab has changed the list. Saving replaces that."
        </p>
      }
      <footer>
        <button type="button" on.click={on.close()}>"Cancel"</button>
        <button class="primary" disabled={@settled_text != @text}>"Save"</button>
      </footer>
    </form>
  </dialog.AlertDialog>
}

view GuestChanges(before: Party, after: Party) {
  leaving = before.names_missing_from(after)
  arriving = after.names_missing_from(before)

  // A long list scrolls, so the keyboard has to be able to reach it.
  if not leaving.is_empty() {
    <p class="leaving" tabindex="0">
      <strong>"{leaving.size.with_noun("guest", "guests")} would leave:"</strong>
      " {listed(leaving)}."
    </p>
  }
  if not arriving.is_empty() {
    <p class="arriving" tabindex="0">
      <strong>"{arriving.size.with_noun("guest", "guests")} would be new:"</strong>
      " {listed(arriving)}."
    </p>
  }
}
