import ./sentences { read_party }

test "the preview names just the newcomers, however many" (invited: u8, new: u8) {
  var before = Party()
  for number in 0..invited % 10 { _ = before.invite("Old{number}") }
  newcomers = List.filled_by(new, number => "New{number.zero_pad(3)}")
  var after = copy before
  for name in newcomers { _ = after.invite(name) }

  words = describe_additions(before, after).replace(",", "").replace(".", "").words().list()
  named = words.filter(word => word.starts_with("New") or word.starts_with("Old"))
  expect named.join(" ") == newcomers.join(" ")
}

test "the preview counts ties, even between guests who were friends already" {
  friends = read_party("Ana knows Ben")
  for (text, preview) in [
    ("Ana comes with Ben", "Adds 1 tie."),
    ("Ana comes with Ben and Cleo", "Adds 2 friendships and 3 ties, and invites Cleo."),
  ] {
    expect describe_additions(friends, read_party(text, onto: friends)) == preview
  }
}
