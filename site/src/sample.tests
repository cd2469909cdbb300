import test_tabs { css }
import ./pages { open_on }

const nine_shared =
  "Priya, Tom, Mei and Jonas know each other\nOtto, Hazel and June know each other"

expect made_up_friendships(read_party(nine_shared)) is none
expect made_up_friendships(read_party("{nine_shared}\nTom knows Marco and Ana")) == 10

type Change = remove(u8) | rename(u8) | befriend(u8) | unfriend_all(u8)
type Changes = List<Change> where it.size <= 8

fn pick(party: Party, number: u8) -> Text { party.names()[number % party.guest_count()] }

test "however the sample has been played with, the page says that it's there" (changes: Changes)
    with test_tabs {
  set_time_limit(300s)
  var party = sample_party()
  for turn, change in changes {
    match change {
      :remove(number) => party.remove(pick(party, number))
      :rename(number) => _ = party.rename(pick(party, number), "New{turn}")
      :befriend(number) => party = read_party("New{turn} knows {pick(party, number)}", onto: party)
      :unfriend_all(number) => {
        name = pick(party, number)
        for friend in party.friends_of(name) { party.unfriend(name, friend) }
      }
    }
  }

  tab = open_on(party)
  expect tab.count(css(".sample"), showing: "sample") == 1
}
