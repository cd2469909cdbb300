import test_tabs { css }
import ./pages { chain_shown, dot, enter, open_on, open_still, pick_pair, text_of }

const nine_shared =
  "Priya, Tom, Mei and Jonas know each other\nOtto, Hazel and June know each other"

expect made_up_friendships(read_party(nine_shared)) is none
expect made_up_friendships(read_party("{nine_shared}\nTom knows Marco and Ana")) == 10

type Change = remove(u8) | rename(u8) | befriend(u8) | unfriend_all(u8)
type Changes = List<Change> where it.size <= 8

fn pick(party: Party, number: u8) -> Text { party.names()[number % party.guest_count()] }

test "however the sample has been played with, the page says that it's there" (changes: Changes)
    with test_tabs {
  set_time_limit(300s)
  var party = sample_party()
  for turn, change in changes {
    match change {
      :remove(number) => party.remove(pick(party, number))
      :rename(number) => _ = party.rename(pick(party, number), "New{turn}")
      :befriend(number) => party = read_party("New{turn} knows {pick(party, number)}", onto: party)
      :unfriend_all(number) => {
        name = pick(party, number)
        for friend in party.friends_of(name) { party.unfriend(name, friend) }
      }
    }
  }

  tab = open_on(party)
  expect tab.count(css(".sample"), showing: "sample") == 1
}

test "the first text replaces the sample, so no chain runs through made-up people" with test_tabs {
  set_time_limit(120s)
  tab = open_still()
  tab.type("Who knows whom?", "Ana knows Tom\nBen knows Sam")
  preview = text_of(tab, "#sentence-hint")
  tab.click("Add")
  pick_pair(tab, "Ana", "Ben")
  expect chain_shown(tab) == ""
  expect preview == "The sample will go. Adds 2 friendships, and invites Ana, Ben, Sam and Tom."
  expect text_of(tab, ".tally") == "4 guests, 2 friendships" and text_of(tab, ".sample") == ""

  tab.click("Undo")
  expect text_of(tab, ".tally") == "40 guests, 88 friendships"
  expect text_of(tab, ".sample") == "This is a sample wedding. Start your own"
  tab.click("Redo")
  enter(tab, "Tom knows Sam")
  expect text_of(tab, ".tally") == "4 guests, 3 friendships"
  expect chain_shown(tab) == "Ana Tom Sam Ben"
}

test "refused text, blank text, a card and a reload leave it the sample" with test_tabs {
  set_time_limit(120s)
  tab = open_still()
  for text in ["Ana and Ben are friends", "", " \n\u{a0}\u{200b}"] {
    enter(tab, text)
    expect text_of(tab, ".tally") == "40 guests, 88 friendships" and tab.is_disabled("Undo")
  }

  tab.click(dot("June"))
  tab.click("Remove from the list")
  tab.reload()
  expect text_of(tab, ".tally") == "39 guests, 86 friendships"
  expect text_of(tab, ".sample") == "This is a sample wedding. Start your own"
  enter(tab, "Ana knows Ben")
  expect text_of(tab, ".tally") == "2 guests, 1 friendship"
}
