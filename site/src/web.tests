test "the web has the party's friendships, and loses just those of a guest who's absent" {
  var party = Party()
  for name in ["Cleo", "Ana", "Ben", "Dev"] { _ = party.invite(name) }
  party.befriend("Cleo", "Ana")
  party.befriend("Cleo", "Ben")

  web = Web(party, party.names())
  expect web.links() == [Link { a: 0, b: 2 }, Link { a: 1, b: 2 }]
  expect web.without(0).links() == [Link { a: 1, b: 2 }]
  expect web.without(0).size() == 4
}
