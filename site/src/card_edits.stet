// What the hosts can do on a guest's card, apart from renaming them.
import ./party { Party }
import ./refusals { refuse_if_gone }

pub type CardEdit = remove | change_friends(added: List<Text>, dropped: List<Text>) | untie(Text)

// Only the friendships that differ from those on show are made or ended, since another tab may have
// changed the rest.
pub fn CardEdit.choosing_friends(shown: [Text], chosen: [Text]) -> CardEdit {
  :change_friends(
    chosen.filter(friend => not shown.has(friend)),
    shown.filter(friend => not chosen.has(friend)),
  )
}

// Fails if the card's guest, or anyone else whom the edit names, has left the list.
pub fn edited_on_card(before: Party, name: Str, card_edit: CardEdit) -> Party {
  // A card invites nobody, so it never brings a plus-one who'd need a seat.
  claim if succeeds {
    every guest: Text {
      if result.has(guest) { before.has(guest) }
    }
  }

  refuse_if_gone(before, [name])
  var party = copy before
  match card_edit {
    :remove => party.remove(name)
    :change_friends(added, dropped) => {
      refuse_if_gone(before, added + dropped)
      for friend in added { party.befriend(name, friend) }
      for friend in dropped { party.unfriend(name, friend) }
    }
    :untie(partner) => {
      refuse_if_gone(before, [partner])
      party.untie(name, partner)
    }
  }

  party
}
