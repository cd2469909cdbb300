// The dialog in which a household is moved, swapped, pinned or unseated.
import codec
import icons { Icon }
import widgets/dialog
import ./arranging
import ./chart { Household, Table }
import ./guest_list
import ./wording { describe_free_seats, describe_refusal, listed }

// One of the guests in the household that the dialog is about.
var opened_for: Text? = none

pub fn open_for(name: Str) { @opened_for = name }

// Another tab may remove that guest.
task close_if_gone {
  run while @opened_for is some(name) and not guest_list.party.has(name)

  @opened_for = none
}

// A household's button is drawn afresh when it moves, so the focus is sent after it by this id.
pub fn button_id(head: Str) -> HtmlName { "move-{codec.hex(head.bytes)}" }

pub view MoveDialog() {
  name = @opened_for else return
  table = copy guest_list.chart.tables.first_where(table => table.guests.has(name))
  neighbors = table?.households else guest_list.chart.waiting
  household = neighbors.first_where(household => household.members.has(name)) else return

  <Choices household={household} table={table}/>
}

view Choices(household: Household, table: Table?) {
  var refusal = ""
  var other = ""
  live head = Text(household.head())
  live other_tables = guest_list.chart.tables.filter(it => it.id != table?.id)

  fn take_step(step: arranging.Step) {
    guest_list.arrange(step) catch reason {
      @refusal = describe_refusal(reason)
      return
    }

    Window.focus(button_id(@head))
    @opened_for = none
  }

  <dialog.Dialog class="move" aria-labelledby="move-title" on.close={@opened_for = none}>
    <div class="choices">
      <header>
        <h2 id="move-title">{listed(household.members)}</h2>
        <p class="muted">
          match table {
            none => "Not seated."
            some(own)
              if household.is_pinned => "Pinned at Table {own.number}, so Seat everyone leaves them there."
            some(own) => "At Table {own.number}."
          }
        </p>
      </header>
      if not @other_tables.is_empty() {
        <div class="destinations" role="group" aria-labelledby="move-to">
          <h3 id="move-to">"Move to"</h3>
          for destination in @other_tables {
            <button on.click={take_step(:move(@head, destination.id))}>
              "Table {destination.number} " <small>{describe_free_seats(destination)}</small>
            </button>
          }
        </div>
      }
      <form on.submit={take_step(:swap(@head, @other))}>
        <label for="swap-with">"Swap with"</label>
        <select id="swap-with" value={edit @other}>
          <option value="">"someone"</option>
          for destination in @other_tables {
            <Candidates label="Table {destination.number}" households={destination.households}/>
          }
          if table is not none {
            <Candidates label="Not seated" households={guest_list.chart.waiting}/>
          }
        </select>
        <button disabled={@other.is_empty()}>"Swap"</button>
      </form>
      <footer>
        if not @refusal.is_empty() { <p class="alert danger" role="alert">{@refusal}</p> }
        if table is not none {
          if household.is_pinned {
            <button on.click={take_step(:unpin(@head))}><Icon name={icons.pin_off}/>"Unpin"</button>
          } else {
            <button on.click={take_step(:pin(@head))}><Icon name={icons.pin}/>"Pin"</button>
          }
          <button on.click={take_step(:unseat(@head))}>"Unseat"</button>
        }
        <button class="ghost cancel" on.click={@opened_for = none}>"Cancel"</button>
      </footer>
    </div>
  </dialog.Dialog>
}

view Candidates(label: Str, households: [Household]) {
  if households.is_empty() { return }
  <optgroup label={label}>
    for household in households key household.head() {
      <option value={household.head()}>{listed(household.members)}</option>
    }
  </optgroup>
}
