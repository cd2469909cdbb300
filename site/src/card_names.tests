import ./reading { read_party }

expect read_name(" Dr. Ana  Ruiz ") == "Dr. Ana Ruiz"
expect read_name("Ana \u{feff} .") == "Ana"
expect read_name("Ana and Ben") is none
expect read_name("Ana comes with Ben") is none
expect read_name("a guest") == "a guest"

test "a search tells a stranger's whole name from a friend's, and from the card's own" {
  party = read_party("Cleo knows Ben\nReuben, Cleopatra")
  cases: List<(Text, WholeName?, List<Text>)> = [
    ("reuben", :stranger("Reuben"), []),
    ("Ben", :friend("Ben"), ["Reuben"]),
    ("cleo", :own, ["Cleopatra"]),
    ("en", none, ["Ben", "Reuben"]),
    ("Zed", none, []),
  ]

  for (typed, whole_name, others) in cases {
    expect Search(party, "Cleo", typed) == Search { whole_name, others }
  }
}
