import ./helpers/seatings { seated, shown }

test "a renamed guest keeps their place, and a merge keeps that of the name that stays" {
  for (name, typed, tables) in [
    ("Ana", "Zoë", "Ben Zoë* | Cleo Dev"),
    ("Ana", "ANA", "ANA* Ben | Cleo Dev"),
    ("Cleo", "Cy", "Ana* Ben | Cy Dev"),
    ("Ana", "ben", "Ben | Cleo Dev"),
    ("Ben", "Ana", "Ana* | Cleo Dev"),
    ("Ana", "Eve", "Ben | Cleo Dev"),
    ("Eve", "Ana", "Ana* Ben | Cleo Dev"),
    ("Ana", "Cleo", "Ben | Cleo Dev"),
    ("Cleo", "Eve", "Ana* Ben | Dev Eve"),
    ("Cleo", "Ana", "Ben | "),
    ("Nobody", "Ana", "Ana* Ben | Cleo Dev"),
  ] {
    var list = seated("Ana, Ben, Eve\nCleo comes with Dev", 2, ["Ana* Ben", "Cleo"])
    _ = list.rename(name, typed)
    expect shown(list) == tables
  }
}

test "a plan that's never been changed grows with the list, and one that has doesn't" {
  untouched = SavedList(read_party("A, B, C, D, E, F, G, H"))
  expect untouched.with_text("I").plan().tables.size == 2
  expect seated("A, B, C, D, E, F, G, H", 8, ["A"]).with_text("I").plan().tables.size == 1
}

test "a plan is saved with its list, and can't seat a stranger or split a household" {
  list = seated("Ana comes with Ben", 2, ["Ana*", ""])
  saved = json.encode(list)
  expect json.try_decode<SavedList>(saved) == list
  for damage in [`"Bo":{"table":1`, `"Ben":{"table":2`] {
    expect json.try_decode<SavedList>(saved.replace(`"Ben":{"table":1`, damage)) is none
  }

  older = json.decode<SavedList>(`{"guests":["Ana"],"friendships":[]}`)
  expect older.party().names() == ["Ana"] and shown(older) == ""
}

test "text that says nothing new leaves the sample the sample, and any other makes it the hosts'" {
  sample = SavedList.of_sample()
  opened = ListAsText(sample)
  for text in [opened.text, "\n{opened.text.upper_ascii()}"] {
    expect sample.rewritten_as(text, opened) == sample
  }

  edited = sample.rewritten_as("TOM knows Ana", opened)
  expect not edited.is_sample() and edited.party() == read_party("Ana knows Tom")
}
