// Parties that several tests start from.
import json
import ../party { Party }
import ../web { Web }

// There are few enough guests that generated friendships often meet.
pub const few = 9

pub type OneOfFew = Size where it < few

// Each guest's name is their position.
pub fn party_of(size: Size, pairs: [(OneOfFew, OneOfFew)]) -> Party {
  var party = Party()
  for guest in 0..size { _ = party.invite("{guest}") }
  for (a, b) in pairs { party.befriend("{a}", "{b}") }
  party
}

pub fn web_of(size: Size, pairs: [(OneOfFew, OneOfFew)]) -> Web {
  party = party_of(size, pairs)
  Web(party, party.names())
}

// No sentence gives two Pats now, but an earlier version may have saved them.
pub fn two_pats() -> Party {
  saved = """
    \{"guests":["Ana","Pat O'Neil","Pat O’Neil","Ben"],"friendships":[
    \{"first":"Ana","second":"Pat O'Neil"},\{"first":"Ben","second":"Pat O’Neil"}]}
    """
  json.decode<Party>(saved)
}

pub const two_groups =
  "Ana, Ben, Cleo and Dev know each other\nEve, Finn, Gia and Hal know each other\nDev knows Eve"

// They have enough friendships that the page draws itself before it has worked out each change.
pub fn crowd() -> Text {
  "{List.filled_by(29, number => "G{number}").join(", ")} know each other"
}
