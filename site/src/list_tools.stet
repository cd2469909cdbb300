// What can be done to the list as a whole.
import browser
import icons { Icon }
import widgets/dialog
import widgets/menus
import ./guest_list
import ./leaving { AskBeforeLeaving }
import ./party { Party }
import ./pointing
import ./sample { made_up_friendships }
import ./saved_list { SavedList }
import ./text_editor { TextEditor }
import ./wording { listed }
import ./writing { write_party }

live sample_notice: Text? = if guest_list.is_sample {
  "This is a sample wedding."
} else {
  made_up_friendships(guest_list.party)
    .map(count => "This list still has {count} made-up friendships from the sample.")
}

pub view ListTools() {
  var is_editing = false
  live guests = guest_list.party.guest_count().with_noun("guest", "guests")
  live friendships = guest_list.party.friendship_count().with_noun("friendship", "friendships")

  <div class="tools">
    <p class="tally">"{@guests}, {@friendships}"</p>
    <button
      class="ghost icon"
      aria-label="Undo"
      data-tip="Undo"
      disabled={not guest_list.can_undo}
      on.click={guest_list.undo_change()}
    >
      <Icon name={icons.undo_2}/>
    </button>
    <button
      class="ghost icon"
      aria-label="Redo"
      data-tip="Redo"
      disabled={not guest_list.can_redo}
      on.click={guest_list.redo_change()}
    >
      <Icon name={icons.redo_2}/>
    </button>
    <menus.Menu class="ghost">
      view label() { "List" <Icon name={icons.chevron_down}/> }
      <menus.MenuItem on.click={@is_editing = true}>"Edit as text"</menus.MenuItem>
      <menus.MenuItem
        on.click={Files.download(File([write_party(guest_list.party)], "guests.txt"))}
      >
        "Download"
      </menus.MenuItem>
      <menus.MenuItem on.click={swap_for(SavedList.of_sample())}>"Load the sample"</menus.MenuItem>
      <menus.MenuItem on.click={swap_for(SavedList(Party()))}>"Start an empty list"</menus.MenuItem>
    </menus.Menu>
  </div>
  if @sample_notice is some(notice) {
    <p class="sample">
      if guest_list.is_unreadable { "Your saved list couldn’t be read. " }
      "{notice} "
      <button class="link" on.click={swap_for(SavedList(Party()))}>"Start your own"</button>
    </p>
  }
  if not guest_list.unseated.is_empty() {
    <p class="unseated alert warning" role="alert">
      "{listed(guest_list.unseated)} are now under “Not seated”. Their household sat apart, or outgrew its table."
    </p>
  }
  if guest_list.is_unsaved { <AskBeforeLeaving/> }
  if @is_editing { <TextEditor on.close={@is_editing = false}/> }
}

// The history doesn't outlast a reload, so this asks before it drops the hosts' own work.
action swap_for(next: SavedList) {
  skip if running

  if not guest_list.is_sample and guest_list.party.guest_count() > 0 {
    detail = "You can undo this until you close or reload the page."
    if not await dialog.confirm(
      "Replace your list?",
      detail: detail,
      accept: "Replace",
      is_destructive: true,
    ) {
      return
    }
  }

  guest_list.replace_with(next)
  pointing.clear()
  pointing.close_card()
  Window.focus("sentence")
}
