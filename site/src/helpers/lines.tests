// Lines of text for the tests of reading and writing.
import ../reading { read_party }
import ../writing { write_party }

pub fn tidied(text: Str) -> Text { write_party(read_party(text)) }

pub fn pick(choices: [Text], number: u8) -> Text { choices[number % choices.size] }

const real_names: List<Text> = [
  "Ana",
  "ben",
  "Mai Her",
  "Anna Friend",
  "Tom Already",
  "chris wells",
  "Jan van der Berg",
  "Anaïs",
  "Ra’is O'Neil",
  "Simone Another",
  "Bruno One",
  "Don Knott",
]

pub const strays: List<Text> = [
  "each other", "Each Other", "one another", "ONE ANOTHER", "already", "is", "are", "was", "were",
  "knew", "met", "friend", "friends", "from", "with", "too", "well", "never", "doesnt", "dont",
  "his", "her", "their",
]

pub type Form = invitation | knows | know_each_other | comes_with

pub type Guests = List<u8> where 2 <= it.size <= 5

// What a host means by a line, which is then worded in the ways that hosts do.
pub data Meant { form: Form, guests: Guests, says_already: Bool, ending: u8 }

pub type Lines = List<Meant> where it.size <= 6

pub fn Meant.names(self) -> List<Text> { @guests.map(number => pick(real_names, number)) }

pub fn Meant.worded(self, names: [Text]) -> Text {
  already = if @says_already { "already " } else { "" }
  others = names[1..].join(", ")
  sentence = match @form {
    :invitation => "{names[0]} and {others}"
    :knows => "{names[0]} {already}knows {others}"
    :know_each_other => "{names[0]} and {others} {already}know each other"
    :comes_with => "{names[0]} {already}comes with {others}"
  }

  sentence + pick(["", ".", "!", " !!"], @ending)
}
