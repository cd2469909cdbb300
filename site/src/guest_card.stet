// The panel's card for one guest, where their name, friends and ties can be changed.
import icons { Icon }
import widgets/combobox { Option }
import ./card_edits { CardEdit }
import ./card_names { Search, advice_on_name, read_name }
import ./findings
import ./guest_list
import ./lifting { DriftingGroups, LiftButton }
import ./notices { toast_if_refused }
import ./pointing
import ./web { Guest }

fn make_edit(name: Str, card_edit: CardEdit) {
  toast_if_refused(() => guest_list.edit_card(name, card_edit))
}

pub view GuestCard(guest: Guest, name: Str) {
  live circle = findings.shown_circles.groups[findings.shown_circles.group_of[guest]]

  fn remove() {
    make_edit(name, :remove)
    pointing.close_card()
  }

  <section id="guest-card" tabindex="-1" aria-label="About {name}">
    <button class="ghost small back" on.click={pointing.close_card()}>
      <Icon name={icons.arrow_left}/>"All guests"
    </button>
    <header>
      <h2>{name}</h2>
      <LiftButton guest={guest}/>
    </header>
    <p class="standing">
      if @circle.size == 1 {
        "In a circle of one."
      } else {
        "One of {@circle.size} in {findings.found.title_of(@circle)}."
      }
      if findings.indispensable.has(guest) { <strong>" Indispensable."</strong> }
    </p>
    <DriftingGroups guest={guest}/>
    <Friends name={name}/>
    <Ties name={name}/>
    <Rename name={name}/>
    <button class="link danger" on.click={remove()}>"Remove from the list"</button>
  </section>
}

fn as_options(names: [Text]) -> List<Option> {
  names.map(name => Option { value: name, label: name })
}

// A row that says why Enter links nobody. MultiSelect shows only options, and reads out the label
// of one that's picked, so a screen reader says "Added: nobody". A guest's label is always its
// value.
fn note(words: Str) -> Option { Option { value: words, label: "nobody" } }

fn is_note(option: Option) -> Bool { option.label != option.value }

view Friends(name: Str) {
  var typed = ""
  live friends = guest_list.party.friends_of(name)
  live found = Search(guest_list.party, name, @typed)

  // Enter picks the first row, so for a whole name that's the guest who has it, or else a note.
  live first: List<Option> = match @found.whole_name {
    none => []
    some(:stranger(other)) => as_options([other])
    some(:friend(other)) => [note("Already knows {other}")]
    some(:own) => [note("This is {name}’s own card")]
  }

  fn choose(options: [Option]) {
    chosen = options.filter(option => not is_note(option)).map(option => option.value)
    make_edit(name, CardEdit.choosing_friends(@friends, chosen))
  }

  // Enter sends the form only if the list is closed.
  <form class="labeled" on.submit={choose(as_options(@friends) + @first)}>
    <label for="friends">"Knows"</label>
    <combobox.MultiSelect
      id="friends"
      placeholder="Add a friend"
      chosen={as_options(@friends)}
      options={@first + as_options(@found.others)}
      no_options="No other guest has that name."
      on.search={@typed = value}
      on.change={choose(value)}
    >
      view row(option) {
        if is_note(option) { <em>{option.value}</em> } else { "{option.label}" }
      }
    </combobox.MultiSelect>
  </form>
}

view Ties(name: Str) {
  live partners = guest_list.party.partners_of(name)

  if @partners.is_empty() { return }
  <div class="labeled">
    <h3>"Comes with"</h3>
    <ul class="ties">
      for partner in @partners {
        <li>
          <span>{partner}</span>
          <button
            class="small"
            aria-label="Untie {partner}"
            on.click={make_edit(name, :untie(partner))}
          >
            <Icon name={icons.unlink}/>"Untie"
          </button>
        </li>
      }
    </ul>
  </div>
}

view Rename(name: Str) {
  var typed: Text = name
  live new_name = read_name(@typed)
  live partner = if @new_name is some(wanted) and wanted != name {
    guest_list.party.merge_partner(name, wanted)
  } else {
    none
  }

  fn rename() {
    wanted = copy (@new_name else return)
    toast_if_refused(() => pointing.open_card(guest_list.rename(name, wanted)))
  }

  <form class="labeled" on.submit={rename()}>
    <label for="new-name">"Name"</label>
    <div class="entry">
      <input id="new-name" autocomplete="off" value={edit @typed}/>
      <button disabled={@new_name is none or @new_name == name}>
        if @partner is none { "Rename" } else { "Merge" }
      </button>
    </div>
    if @new_name is none {
      <small>{advice_on_name(@typed)}</small>
    } else if @partner is some(partner) {
      <small>"{partner} is on the list already. The two will become one guest."</small>
    }
  </form>
}
