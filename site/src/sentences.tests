fn tidied(text: Str) -> Text { write_party(read_party(text)) }

expect tidied("Ana knows Ben, Cleo, and Aunt  Dee.") == "Ana knows Aunt Dee, Ben, Cleo\n"
expect tidied("Ana & Ben both know Cleo") == "Ana knows Cleo\nBen knows Cleo\n"
expect tidied("Ana, Ben and Cleo all know each other.") == "Ana knows Ben, Cleo\nBen knows Cleo\n"
expect tidied("Ana, Ben\tCleo\r\n\r\nDev knows nobody") == "Ana\nBen\nCleo\nDev\n"
expect tidied("Ana KNOWS Sandy Knowles\nsandy knowles knows ana") == "Ana knows Sandy Knowles\n"
expect tidied("Ana knows Ana") == "Ana\n"

expect read_sentence(" , ") fails Mistake.no_name
expect read_sentence("knows Ben") fails Mistake.no_subject
expect read_sentence("Ana knows") fails Mistake.no_friend
expect read_sentence("Ana know each other") fails Mistake.too_few
expect read_sentence("Ana knows Ben. Ben knows Cleo.") fails Mistake.two_verbs
expect read_sentence("Ana knows everyone") fails Mistake.vague
expect read_sentence("Ana doesn’t know Ben") fails Mistake.negative
expect read_party("Ana\n\nBen knows") fails BadLine { number: 3, .. }

expect read_name(" Dr. Ana  Ruiz ") == "Dr. Ana Ruiz"
expect read_name("Ana \u{feff} .") == "Ana"
expect read_name("Ana and Ben") is none

// These make awkward names as well as sound sentences.
const pieces: List<Text> = [
  "Ana",
  "ana",
  "Ben",
  "Zoë",
  "Jr.",
  ".",
  ",",
  "and",
  "and.",
  "knows",
  "knows",
  "each",
  "other",
  "no",
  "one",
  "\u{a0}",
  "\u{feff}",
]

test "whatever was entered reads back the same once it's written" (lines: List<List<u8>>) {
  var party = Party()
  for line in lines {
    sentence = read_sentence(line.map(n => pieces[n % pieces.size]).join(" ")) catch _ { continue }
    sentence.add_to(edit party)
  }

  expect read_party(write_party(party)) == party
}

// The tests below begin with who a host means, and word it in the ways that hosts do.
const real_names: List<Text> = [
  "Ana",
  "ben",
  "Mai Her",
  "Anna Friend",
  "Tom Already",
  "chris wells",
  "Jan van der Berg",
  "Anaïs",
  "Ra’is O'Neil",
  "Simone Another",
]

const stray_words: List<Text> = [
  "each other", "Each Other", "one another", "ONE ANOTHER", "already", "is", "are", "was", "were",
  "knew", "met", "friend", "friends", "from", "with", "too", "well", "never", "doesnt", "dont",
  "his", "her", "their",
]

fn pick(choices: [Text], number: u8) -> Text { choices[number % choices.size] }

type Form = invitation | knows | know_each_other

data Meant { form: Form, first: u8, second: u8, more: List<u8>, says_already: Bool, ending: u8 }

fn Meant.names(self) -> List<Text> {
  ([@first, @second] + @more).map(number => pick(real_names, number))
}

fn Meant.worded(self, names: [Text]) -> Text {
  already = if @says_already { "already " } else { "" }
  others = names[1..].join(", ")
  sentence = match @form {
    :invitation => "{names[0]} and {others}"
    :knows => "{names[0]} {already}knows {others}"
    :know_each_other => "{names[0]} and {others} {already}know each other"
  }

  sentence + pick(["", ".", "!", " !!"], @ending)
}

test "the list gets just the guests and friendships that were meant" (lines: List<Meant>) {
  var meant = Party()
  for line in lines {
    names = line.names()
    for position, name in names {
      _ = meant.invite(name)
      match line.form {
        :invitation => {}
        :knows => meant.befriend(names[0], name)
        :know_each_other => for earlier in names[..position] { meant.befriend(earlier, name) }
      }
    }
  }

  expect read_party(lines.map(line => line.worded(line.names())).join("\n")) == meant
  expect read_party(write_party(meant)) == meant
}

fn phrases_with(stray: Str, name: Str) -> List<Text> {
  [
    "{stray} {name}",
    "{name} {stray} work",
    "{name} ({stray} work)",
    "{name}—{stray}?",
    "{name} '{stray}'",
    "{name} {stray}’s wife",
    "“{stray}”",
  ]
}

test "a stray word in any name refuses the text" (sound: List<Meant>, line: Meant, place: u8) {
  earlier = sound.map(other => "{other.worded(other.names())}\n").join("")
  var names = line.names()
  position = place % names.size
  for phrase in stray_words.flat_map(stray => phrases_with(stray, names[position])) {
    names[position] = phrase
    expect read_party(earlier + line.worded(names)) fails BadLine { .. }
  }
}
