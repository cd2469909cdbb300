import json
import ./adding { add_sentence }
import ./card_names { read_name }
import ./helpers/lines { pick }
import ./plus_ones { with_plus_one_named }
import ./reading { read_party }
import ./sentences { read_sentence }

// These make awkward names as well as sound sentences.
const pieces: List<Text> = [
  "Ana",
  "ana",
  "Ben",
  "Zoë",
  "Jr.",
  ".",
  ",",
  "and",
  "and.",
  "knows",
  "knows",
  "each",
  "other",
  "no",
  "one",
  "\u{a0}",
  "\u{feff}",
  "already",
  "Already",
  "!",
  "Zoë!",
  "Both",
  "comes with",
  "Comes",
  "With",
  "a guest",
  "A Plus-One",
  "guest",
  "+1",
]

test "whatever was entered reads back the same once it's written" (lines: List<List<u8>>) {
  var party = Party()
  for line in lines {
    text = line.map(n => pieces[n % pieces.size]).join(" ")
    sentence = with_plus_one_named(read_sentence(text), Party(), Party()) catch _ { continue }
    add_sentence(edit party, sentence)
  }

  expect read_party(write_party(party)) == party
}

// These are run together without spaces, so that odd characters end up inside words.
const scraps: List<Text> = [
  "Ana", "ANA", "e\u{301}", "é", "and", "knows", "not", "no", "one", "already", ".", "!", "&", "'",
  " ", "\n", "\r", "\u{b}", "\u{85}", "\u{200b}", "\u{2028}", "\u{feff}", "\u{0}", "\"", "\\",
]

type Scraps = List<u8> where it.size <= 5

test "any name that renaming accepts survives Edit as text, and saving" (names: List<Scraps>) {
  var party = read_party("Ana knows Ben\nBen knows Cleo\nDev\nAna comes with Eve")
  for turn, numbers in names {
    name = read_name(numbers.map(number => pick(scraps, number)).join("")) else continue
    guest = party.names()[turn % party.guest_count()]
    _ = party.rename(guest, name)
    expect read_party(write_party(party)) == party
    expect json.try_decode<Party>(json.encode(party)) == party
  }
}
