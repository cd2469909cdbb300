// Writes a list out as sentences that read back the same, for Edit as text and Download.
import ./party { Party }
import ./plus_ones { is_short_form }

// Each friendship is written once, so that deleting it there really does end it.
pub fn write_party(party: Party) -> Text {
  names = party.names()
  var text = "", unwritten = copy party
  for position, name in names {
    while take_companions(edit unwritten, name, names[position..]) is some(companions) {
      // A guest who's really called "a guest" can't be named after "comes with".
      text.add(
        if companions.any(companion => is_short_form(companion)) {
          "{name}, {companions.join(", ")} come with each other\n"
        } else {
          "{name} comes with {companions.join(", ")}\n"
        }
      )
    }

    later_friends = names[position..].filter(other => unwritten.are_friends(name, other))
    if not later_friends.is_empty() {
      text.add("{name} knows {later_friends.join(", ")}\n")
    } else if not names.any(other => party.are_friends(name, other)) {
      text.add("{name}\n")
    }
  }

  text
}

// Finds guests who are tied to this one and to each other, as one sentence would have it, and takes
// those ties off the list.
fn take_companions(edit unwritten: Party, name: Str, others: [Text]) -> List<Text>? {
  if unwritten.tie_count() == 0 { return none }
  var group: List<Text> = [name]
  for other in others {
    if not group.all(member => unwritten.are_tied(member, other)) { continue }
    for member in group { unwritten.unfriend(member, other) }
    group.push(other)
  }

  if group.size == 1 { none } else { group[1..] }
}
