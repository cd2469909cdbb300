import ./helpers/seatings { seated }
import ./reading { read_addition, read_party }

test "the preview names just the newcomers, however many" (invited: u8, new: u8) {
  var before = Party()
  for number in 0..invited % 10 { _ = before.invite("Old{number}") }
  newcomers = List.filled_by(new, number => "New{number.zero_pad(3)}")
  var after = copy before
  for name in newcomers { _ = after.invite(name) }

  words = describe_additions(before, after).replace(",", "").replace(".", "").words().list()
  named = words.filter(word => word.starts_with("New") or word.starts_with("Old"))
  expect named.join(" ") == newcomers.join(" ")
}

test "the preview counts ties, even between guests who were friends already" {
  friends = read_party("Ana knows Ben")
  for (text, preview) in [
    ("Ana comes with Ben", "Adds 1 tie."),
    ("Ana comes with Ben and Cleo", "Adds 2 friendships and 3 ties, and invites Cleo."),
  ] {
    expect describe_additions(friends, read_addition(text, friends)) == preview
  }
}

test "emptied tables go by their numbers as shown, and a long run of them is cut short" {
  tables = ["", "A B", "C D E", "F G H", "I J K", "L M N"]
  list = seated("A, B, C, D, E, F, G, H, I, J, K, L, M, N", 3, tables).after(:remove_table(1))
  expect describe_emptied_tables(list.plan(), list.after(:set_all_seats(2)).plan())
    == "Tables 2, 3 and 2 more now have too few seats, so their 12 guests were unseated."
}
