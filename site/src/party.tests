import ./helpers/parties { two_pats }

fn party_of(pairs: [(Str, Str)]) -> Party {
  var party = Party()
  for (a, b) in pairs {
    first = party.invite(a)
    second = party.invite(b)
    party.befriend(first, second)
  }

  party
}

test "a name is one guest however it's capitalized, and a friendship counts once" {
  party = party_of([("Zoë", "ben"), ("Ben", "ZOË"), ("Ana", "ana")])
  expect party.names() == ["Ana", "ben", "Zoë"]
  expect party.friendship_count() == 1
  expect party.are_friends("ben", "Zoë") and party.are_friends("Zoë", "ben")
}

test "a guest who's removed and invited again has no friends left over" {
  var party = party_of([("Ana", "Ben"), ("Ben", "Cleo"), ("Ana", "Cleo")])
  party.remove("Ben")
  party.befriend("Ben", "Ana")
  _ = party.invite("Ben")
  expect party.friends_of("Ben").is_empty()
  expect party.friendship_count() == 1
}

test "changing a guest's friends changes theirs alone, and invites nobody" {
  var party = party_of([("Ana", "Ben"), ("Ben", "Cleo")])
  party.unfriend("Ben", "Ana")
  for friend in ["Cleo", "Ana", "Dev"] { party.befriend("Ana", friend) }
  expect party == party_of([("Ana", "Cleo"), ("Ben", "Cleo")])
}

test "a renamed guest keeps their friends" {
  var party = party_of([("Ana", "ben")])
  expect party.rename("ben", "Ben") == "Ben"
  expect party.friends_of("Ana") == ["Ben"]
}

test "renaming a guest to another's name merges the two" {
  var party = party_of([("Ana", "Bem"), ("Ben", "Cleo"), ("Bem", "Ben")])
  expect party.rename("Bem", "ben") == "Ben"
  expect party.names() == ["Ana", "Ben", "Cleo"]
  expect party.friends_of("Ben") == ["Ana", "Cleo"]
  expect party.friendship_count() == 2
}

test "a tie needs a friendship, and ends with it" {
  var party = party_of([("Ana", "Ben"), ("Ben", "Cleo"), ("Ben", "Dev"), ("Ben", "Eve")])
  party.tie("Ana", "Cleo")
  for name in ["Ana", "Cleo", "Dev", "Eve"] { party.tie(name, "Ben") }
  expect party.partners_of("Ana") == ["Ben"] and party.tie_count() == 4

  party.untie("Ben", "Ana")
  party.unfriend("Ben", "Cleo")
  party.befriend("Ben", "Cleo")
  party.remove("Dev")
  expect party.partners_of("Ben") == ["Eve"] and party.friends_of("Ben") == ["Ana", "Cleo", "Eve"]
}

test "ties go with a guest who's renamed or merged" {
  var party = party_of([("Ana", "Bem"), ("Ben", "Cleo"), ("Bem", "Dev")])
  party.tie("Ana", "Bem")
  party.tie("Ben", "Cleo")
  _ = party.rename("Ana", "Zoë")
  _ = party.rename("Bem", "Ben")
  expect party.partners_of("Ben") == ["Cleo", "Zoë"] and party.tie_count() == 2
}

test "a saved tie has to be one of the friendships" {
  saved = `{"guests":["Ana","Ben"],"friendships":[PAIR],"ties":[{"first":"Ana","second":"Ben"}]}`
  expect json.try_decode<Party>(saved.replace("PAIR", "")) is none
  sound = json.decode<Party>(saved.replace("PAIR", `{"first":"Ana","second":"Ben"}`))
  expect sound.are_tied("Ben", "Ana")
}

fn saved_with(first: Str, second: Str) -> Party? {
  template = `{"guests":["Ana","Ben"],"friendships":[{"first":"FIRST","second":"SECOND"}]}`
  json.try_decode<Party>(template.replace("FIRST", first).replace("SECOND", second))
}

test "a saved friendship has to join two different guests, in order" {
  expect saved_with("Ana", "Ben") == party_of([("Ana", "Ben")])
  expect saved_with("Ana", "Cleo") is none
  expect saved_with("Abe", "Ben") is none
  expect saved_with("Ana", "Ana") is none
  expect saved_with("Ben", "Ana") is none
}

test "of two saved Pats, a name means the one that it's closest to, and never a third" {
  party = two_pats()
  for pat in ["Pat O'Neil", "Pat O’Neil"] {
    expect party.spelling(pat) == pat and party.spelling(pat.lower_ascii()) == pat
  }

  expect party.spelling("Pat O‘Neil") == "Pat O'Neil"
}

// Each letter as it may be typed, and the plain one that it counts as.
const letters: List<(Text, Text)> = [
  ("a", "a"), ("Å", "a"), ("ç", "c"), ("d", "d"), ("E", "e"), ("É", "e"), ("e\u{308}", "e"),
  ("ễ", "e"), ("İ", "i"), ("ñ", "n"), ("o", "o"), ("Ö", "o"), ("ș", "s"), ("z", "z"), ("Ž", "z"),
]

type Spelled = List<u8> where 1 <= it.size <= 3

test "names go by their plain letters, in whatever order they were typed" (names: List<Spelled>) {
  var plain = Map<Text, Text>(), party = Party()
  for numbers in names {
    chosen = numbers.map(number => letters[number % letters.size])
    name = party.invite(chosen.map(letter => letter.0).join(""))
    plain[name] = chosen.map(letter => letter.1).join("")
  }

  expect party.names().filter_map(name => plain.get(name)) == plain.values().sorted()

  var backward = Party()
  for name in plain.keys().reversed() { _ = backward.invite(name) }
  expect backward.names() == party.names()
}

test "Zoe and Zoë are two guests, and letters such as Ø come where README.md says" {
  names: List<Text> = [
    "Ad", "Æsa", "Af", "Đorđe", "Eve", "Łukasz", "Mei", "Øystein", "Pat", "Zoe", "Zoë", "Zoë Ash",
    "Zoe Young", "Þór", "Αθηνά", "Юля", "美咲",
  ]

  var party = Party()
  for name in names.reversed() { _ = party.invite(name) }
  expect party.names() == names
}
