import test_tabs { BrowserTab, TabStorageArea, css, open_tab }
import ./helpers/pages {
  add_in_editor, chain_shown, dot, enter, open_card, open_on, open_still, pick_pair, rename_to,
  text_of,
}
import ./helpers/stored { save_json, save_list }
import ./reading { read_addition }
import ./writing { write_party }

const nine_shared =
  "Priya, Tom, Mei and Jonas know each other\nOtto, Hazel and June know each other"

expect made_up_friendships(read_party(nine_shared)) is none
expect made_up_friendships(read_party("{nine_shared}\nTom knows Marco and Ana")) == 10

type Change = remove(u8) | rename(u8) | befriend(u8) | unfriend_all(u8)
type Changes = List<Change> where it.size <= 8

fn guest_at(party: Party, number: u8) -> Text { party.names()[number % party.guest_count()] }

test "however the sample has been played with, the page says that it's there" (changes: Changes)
    with test_tabs {
  set_time_limit(300s)
  var party = sample_party()
  for turn, change in changes {
    match change {
      :remove(number) => party.remove(guest_at(party, number))
      :rename(number) => _ = party.rename(guest_at(party, number), "New{turn}")
      :befriend(number) => party = read_addition("New{turn} knows {guest_at(party, number)}", party)
      :unfriend_all(number) => {
        name = guest_at(party, number)
        for friend in party.friends_of(name) { party.unfriend(name, friend) }
      }
    }
  }

  tab = open_on(party)
  expect tab.count(css(".sample"), showing: "sample") == 1
}

test "the first text replaces the sample, so no chain runs through made-up people" with test_tabs {
  set_time_limit(120s)
  tab = open_still()
  tab.type("Who knows whom?", "Ana knows Tom\nBen knows Sam")
  preview = text_of(tab, "#sentence-hint")
  tab.click("Add")
  pick_pair(tab, "Ana", "Ben")
  expect chain_shown(tab) == ""
  expect preview == "The sample will go. Adds 2 friendships, and invites Ana, Ben, Sam and Tom."
  expect text_of(tab, ".tally") == "4 guests, 2 friendships" and text_of(tab, ".sample") == ""

  tab.click("Undo")
  expect text_of(tab, ".tally") == "40 guests, 88 friendships"
  expect text_of(tab, ".sample") == "This is a sample wedding. Start your own"
  tab.click("Redo")
  enter(tab, "Tom knows Sam")
  expect text_of(tab, ".tally") == "4 guests, 3 friendships"
  expect chain_shown(tab) == "Ana Tom Sam Ben"
}

test "refused text, blank text, a card and a reload leave it the sample" with test_tabs {
  set_time_limit(120s)
  tab = open_still()
  for text in ["Ana and Ben are friends", "", " \n\u{a0}\u{200b}"] {
    enter(tab, text)
    expect text_of(tab, ".tally") == "40 guests, 88 friendships" and tab.is_disabled("Undo")
  }

  tab.click(dot("June"))
  tab.click("Remove from the list")
  tab.reload()
  expect text_of(tab, ".tally") == "39 guests, 86 friendships"
  expect text_of(tab, ".sample") == "This is a sample wedding. Start your own"
  enter(tab, "Ana knows Ben")
  expect text_of(tab, ".tally") == "2 guests, 1 friendship"
}

test "the sample's Tom being chosen or lifted out says nothing about the hosts' Tom"
    with test_tabs {
  tab = open_still()
  tab.click(dot("Tom"))
  tab.click("Lift out Tom")
  enter(tab, "Tom knows Ana and Ben")
  expect tab.value("First guest") == "" and tab.is_visible("Circles of friends")
  pick_pair(tab, "Ana", "Ben")
  expect chain_shown(tab) == "Ana Tom Ben"
}

// What may have happened to the sample, and whether that leaves it the sample.
table Past                 | is_sample: Bool {
  changed_on_cards         | true
  nearly_all_removed       | true
  replaced_and_undone      | true
  loaded_again             | true
  saved_by_older_version   | true
  saved_as_the_same_text   | true
  changed_as_text          | false
  changed_as_text_and_back | false
  pasted_over_itself       | false
}

fn go_through(tab: BrowserTab, past: Past) {
  match past {
    :changed_on_cards => {
      open_card(tab, "June")
      tab.click("Remove: Otto")
      rename_to(tab, "Jo")
    }
    :nearly_all_removed => save_json(tab, `{"guests":["June"],"friendships":[],"is_sample":true}`)
    :replaced_and_undone => {
      enter(tab, "Ana")
      tab.click("Undo")
    }
    :loaded_again => {
      enter(tab, "Ana")
      for button in ["List", "Load the sample", "Replace"] { tab.click(button) }
    }
    :saved_by_older_version => save_list(tab, sample_party())
    :saved_as_the_same_text => {
      add_in_editor(tab, "\n")
      tab.click("Save")
    }
    :changed_as_text => {
      add_in_editor(tab, "\nAna\n")
      tab.click("Save")
    }
    :changed_as_text_and_back => {
      go_through(tab, :changed_as_text)
      open_card(tab, "Ana")
      tab.click("Remove from the list")
    }
    :pasted_over_itself => {
      tab.paste("Who knows whom?", write_party(sample_party()))
      tab.click("Add")
    }
  }
}

test "text replaces just the list that the page calls the sample" with test_tabs {
  set_time_limit(300s)
  past = each(Past.all)
  tab = open_tab("/")
  go_through(tab, past)
  tab.reload()
  notice = if past.is_sample {
    "This is a sample wedding."
  } else {
    "This list still has 88 made-up friendships from the sample."
  }

  expect text_of(tab, ".sample") == "{notice} Start your own"
  kept: List<Text> = if past.is_sample { [] } else { tab.texts(css(".guest")) }
  enter(tab, "Zz")
  expect tab.texts(css(".guest")).sorted() == (kept + ["Zz"]).sorted()
}

test "a saved list that grew out of the sample is the hosts' own, and they're told what's in it"
    with test_tabs {
  set_time_limit(120s)
  area = each(TabStorageArea.local, TabStorageArea.unsent)
  tab = open_tab("/")
  save_list(tab, read_addition("Ana knows Tom", sample_party()), area: area)
  tab.reload()
  expect text_of(tab, ".tally") == "41 guests, 89 friendships"
  enter(tab, "Ben knows Sam")
  expect text_of(tab, ".tally") == "42 guests, 90 friendships"
  pick_pair(tab, "Ana", "Ben")
  expect chain_shown(tab) == "Ana Tom Noor Sam Ben"
  expect text_of(tab, ".sample")
    == "This list still has 88 made-up friendships from the sample. Start your own"

  tab.click("Start your own")
  tab.click("Replace")
  enter(tab, "Ana knows Tom\nTom knows Noor")
  expect text_of(tab, ".sample") == ""
}

test "a list that replaced the sample is the hosts' own, even if it couldn't be saved"
    with test_tabs {
  tab = open_tab("/")
  for button in ["List", "Load the sample"] { tab.click(button) }
  tab.set_storage_full(true)
  for sentence in ["Ana", "Ben"] { enter(tab, sentence) }
  expect text_of(tab, ".guest") == "Ana | Ben"
}
