fn tidied(text: Str) -> Text { write_party(read_party(text)) }

expect tidied("Ana knows Ben, Cleo, and Aunt  Dee.") == "Ana knows Aunt Dee, Ben, Cleo\n"
expect tidied("Ana & Ben both know Cleo") == "Ana knows Cleo\nBen knows Cleo\n"
expect tidied("Ana, Ben and Cleo all know each other.") == "Ana knows Ben, Cleo\nBen knows Cleo\n"
expect tidied("Ana, Ben\tCleo\r\n\r\nDev knows nobody") == "Ana\nBen\nCleo\nDev\n"
expect tidied("Ana KNOWS Sandy Knowles\nsandy knowles knows ana") == "Ana knows Sandy Knowles\n"
expect tidied("Ana knows Ana") == "Ana\n"

expect read_sentence(" , ") fails Mistake.no_name
expect read_sentence("knows Ben") fails Mistake.no_subject
expect read_sentence("Ana knows") fails Mistake.no_friend
expect read_sentence("Ana know each other") fails Mistake.too_few
expect read_sentence("Ana knows Ben. Ben knows Cleo.") fails Mistake.two_verbs
expect read_sentence("Ana knows everyone") fails Mistake.vague
expect read_sentence("Ana doesn’t know Ben") fails Mistake.negative
expect read_party("Ana\n\nBen knows") fails BadLine { number: 3, .. }

expect read_name(" Dr. Ana  Ruiz ") == "Dr. Ana Ruiz"
expect read_name("Ana \u{feff} .") == "Ana"
expect read_name("Ana and Ben") is none

// These make awkward names as well as sound sentences.
const pieces: List<Text> = [
  "Ana",
  "ana",
  "Ben",
  "Zoë",
  "Jr.",
  ".",
  ",",
  "and",
  "and.",
  "knows",
  "knows",
  "each",
  "other",
  "no",
  "one",
  "\u{a0}",
  "\u{feff}",
]

test "whatever was entered reads back the same once it's written" (lines: List<List<u8>>) {
  var party = Party()
  for line in lines {
    sentence = read_sentence(line.map(n => pieces[n % pieces.size]).join(" ")) catch _ { continue }
    sentence.add_to(edit party)
  }

  expect read_party(write_party(party)) == party
}
