// Why a step in the plan, or an edit on a card, can't be made.
import ./party { Party }

pub data NoRoom { table_number: Int, household: List<Text>, room: Int }

// A guest or a table is `gone` if another tab has renamed or removed it, and this one hadn't heard.
// A card tells the hosts which guest that is, and the plan doesn't.
pub type Refusal = gone(name: Text?) | no_room(NoRoom)

pub fn refuse_if_gone(party: Party, names: [Text]) {
  claim succeeds == every name in names { party.has(name) }

  if names.first_where(name => not party.has(name)) is some(name) { fail Refusal.gone(name) }
}
