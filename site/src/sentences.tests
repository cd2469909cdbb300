import ./card_names { read_name }
import ./helpers/lines { tidied }
import ./reading { read_party }

expect tidied("Ana knows Ben, Cleo, and Aunt  Dee.") == "Ana knows Aunt Dee, Ben, Cleo\n"
expect tidied("Ana & Ben both know Cleo") == "Ana knows Cleo\nBen knows Cleo\n"
expect tidied("Ana, Ben and Cleo all know each other.") == "Ana knows Ben, Cleo\nBen knows Cleo\n"
expect tidied("Ana, Ben\tCleo\r\n\r\nDev knows nobody") == "Ana\nBen\nCleo\nDev\n"
expect tidied("Ana KNOWS Sandy Knowles\nsandy knowles knows ana") == "Ana knows Sandy Knowles\n"
expect tidied("Ana knows Ana") == "Ana\n"
expect tidied("Ana and Ben both already know Cleo") == "Ana knows Cleo\nBen knows Cleo\n"
expect tidied("Ana and Ana!") == "Ana\n"
expect tidied("Zoë! already knows Ben") == "Ben knows Zoë\n"

expect read_sentence(" , ") fails Mistake.no_name
expect read_sentence("knows Ben") fails Mistake.no_subject
expect read_sentence("already knows Ben") fails Mistake.no_subject
expect read_sentence("Ana knows") fails Mistake.no_friend
expect read_sentence("Ana know each other") fails Mistake.too_few
expect read_sentence("Ana knows Ben. Ben knows Cleo.") fails Mistake.two_verbs
expect read_sentence("Ana knows everyone") fails Mistake.vague
expect read_sentence("Ana knows no-one") fails Mistake.vague
expect read_sentence("Ana knows nobody else") fails Mistake.vague
expect read_sentence("Ana knows Ben (not Cleo, Dev and Eve)") fails Mistake.negative
expect read_sentence("Ana doesn’t know Ben") fails Mistake.negative
expect read_sentence("Ana knows Ben and each other") fails Mistake.not_a_name("each other")
expect read_sentence("each other Ana knows Ana") fails Mistake.not_a_name("each other Ana")
expect read_sentence("Ana knows Ben already") fails Mistake.not_a_name("Ben already")
expect read_sentence("already, Ana") fails Mistake.not_a_name("already")
expect read_sentence("Ana already already knows Ben") fails Mistake.not_a_name("Ana already")

expect tidied("Cleo comes with Ben and Ana") == "Ana comes with Ben, Cleo\n"
expect tidied("Ana and Ben both already COME WITH Cleo!") == "Ana comes with Ben, Cleo\n"
expect tidied("Ana and Ben come with each other") == "Ana comes with Ben\n"
expect tidied("Ana comes with nobody") == "Ana\n"
expect tidied("Ben With comes with Anna Comes") == "Anna Comes comes with Ben With\n"

expect tidied("Ana knows Ben and Cleo\nAna comes with Ben")
  == "Ana comes with Ben\nAna knows Cleo\n"

expect tidied("Ana comes with Ben\nAna comes with Cleo")
  == "Ana comes with Ben\nAna comes with Cleo\n"

expect read_sentence("comes with Ben") fails Mistake.no_companion
expect read_sentence("Ana and Ben come with.") fails Mistake.no_companion
expect read_sentence("Ana comes with everyone") fails Mistake.vague
expect read_sentence("Ana doesn't come with Ben") fails Mistake.negative
expect read_sentence("Ana knows Ben and comes with Cleo") fails Mistake.two_verbs
expect read_sentence("Ana comes with Ben, Cleo comes with Dev") fails Mistake.two_verbs
expect read_sentence("Ana comes with her son") fails Mistake.not_a_name("her son")
expect read_sentence("Ana knows Ben with Cleo") fails Mistake.not_a_name("Ben with Cleo")

test "every separator parts two names" {
  separator = each(",", ";", "\t", " and ", " AND ", " & ", " + ", " and also ")
  expect tidied("Ana{separator}Ben") == "Ana\nBen\n"
}

// README.md warns of these.
expect tidied("Yılmaz, YILMAZ") == "YILMAZ\nYılmaz\n"
expect read_party("İpek, ipek").guest_count() == 2
expect tidied("Mr and Mrs Smith\nMr and Mrs Jones") == "Mr\nMrs Jones\nMrs Smith\n"
expect tidied("1. Ana\n2.\tAna\n• Ana") == "1. Ana\n2\nAna\n• Ana\n"

test "Anna Both isn't taken for Anna" {
  expect tidied("Anna knows Cleo\nAnna Both knows Ben") == "Anna knows Cleo\nAnna Both knows Ben\n"
  expect read_name("Anna Both") == "Anna Both"
  for text in [
    "Both Ana and Ben know Cleo",
    "Ana, Also Ben know Cleo",
    "Ana AND Ben BOTH know Cleo",
  ] {
    expect tidied(text) == "Ana knows Cleo\nBen knows Cleo\n"
  }
}
