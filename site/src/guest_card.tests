import test_tabs { BrowserTab, css, open_tab, wait }
import unicode
import ./helpers/pages {
  chain_shown, dot, enter, open_card, open_editor, open_on, open_with, open_with_saved_friends,
  pick_pair, rename_to, text_of,
}
import ./helpers/parties { crowd, two_pats }
import ./helpers/stored { save_list, save_unheard, stored_party }
import ./party { Party }
import ./reading { read_addition, read_party }

with test_tabs

test "a guest's friends are changed on their card" {
  tab = open_with("Ben knows Ana and Cleo")
  tab.click(dot("Ben"))
  expect text_of(tab, ".standing") == "One of 3 in Ben’s circle. Indispensable."

  tab.click("All guests")
  open_card(tab, "Ana")
  expect text_of(tab, ".standing") == "One of 3 in Ben’s circle."
  tab.type("Knows", "cl")
  tab.click(css("[role=option]", text: "Cleo"))
  expect text_of(tab, ".tally") == "3 guests, 3 friendships"
  expect text_of(tab, ".guest.indispensable") == ""
  tab.click("Remove: Ben")
  expect text_of(tab, ".guest.indispensable") == "Cleo"
}

test "a misspelled guest is merged with the real one" {
  tab = open_with("Ana knows Ben\nBem knows Cleo")
  tab.click(dot("Bem"))
  tab.type("Name", "Ben and Bo")
  expect tab.is_disabled("Rename")
  expect text_of(tab, "#guest-card form small").starts_with("Type one name")
  tab.type("Name", "ben")
  tab.click("Merge")
  expect text_of(tab, "#guest-card h2") == "Ben"
  pick_pair(tab, "Ana", "Cleo")
  expect chain_shown(tab) == "Ana Ben Cleo"
}

test "a name that was half typed doesn't carry over to the next guest" {
  tab = open_with("Ana knows Ben")
  tab.click(dot("Ana"))
  tab.type("Name", "Anast")
  tab.click(dot("Ben"))
  expect tab.value("Name") == "Ben"
}

test "a guest can be removed while they're lifted out and half of a pair" {
  tab = open_with("Ben knows Ana and Cleo")
  tab.click(dot("Ana"))
  tab.click(dot("Cleo"))
  tab.click("Lift out Cleo")
  tab.click("Remove from the list")
  expect text_of(tab, ".guest") == "Ana | Ben" and text_of(tab, ".banner p") == ""
  expect text_of(tab, ".verdict") == "Now point at someone Ana should meet."
  enter(tab, "Cleo")
  expect tab.count(css(".guest.lifted")) == 0
}

test "real names that look like words are kept, but a guest can't be renamed to a phrase" {
  set_time_limit(120s)
  tab = open_with("Mai Her knows Anna Friend, Chris Wells and Jan van der Berg")
  guests = "Anna Friend | Chris Wells | Jan van der Berg | Mai Her"
  expect text_of(tab, ".guest") == guests
  open_card(tab, "Chris Wells")
  tab.type("Name", "Chris from work")
  expect tab.is_disabled("Rename")
  tab.press_in("Name", "enter")
  expect tab.value("Name") == "Chris from work"
  expect text_of(tab, "#guest-card form small")
    == "“Chris from work” doesn’t look like a name. Type one like those in “Ana knows Ben”."

  open_editor(tab)
  tab.click("Save")
  expect tab.count(css(".editor")) == 0
  expect text_of(tab, ".guest") == guests and text_of(tab, ".tally") == "4 guests, 3 friendships"
}

test "two saved Pats stay apart until one is renamed to the other" {
  tab = open_on(two_pats())
  expect text_of(tab, ".tally") == "4 guests, 2 friendships"
  enter(tab, "Cleo knows Pat O’Neil")
  expect text_of(tab, ".tally") == "5 guests, 3 friendships"
  pick_pair(tab, "Cleo", "Ben")
  expect chain_shown(tab) == "Cleo Pat O’Neil Ben"
  pick_pair(tab, "Cleo", "Ana")
  expect text_of(tab, ".verdict").starts_with("No chain of friends joins Cleo to Ana.")

  open_card(tab, "Pat O’Neil")
  expect tab.is_disabled("Rename")
  for typed in ["PAT O’NEIL", "Pat O'Neil"] {
    tab.type("Name", typed)
    expect text_of(tab, "#guest-card form small")
      == "Pat O'Neil is on the list already. The two will become one guest."
  }

  tab.click("Merge")
  expect text_of(tab, ".tally") == "4 guests, 3 friendships"
  expect chain_shown(tab) == "Cleo Pat O'Neil Ana"
}

test "a card finds a friend by any apostrophe, and renaming changes which one they have" {
  tab = open_with("Ana, Pat O’Neil")
  tab.click(dot("Ana"))
  tab.type("Knows", "o'n")
  tab.click(css("[role=option]", text: "Pat O’Neil"))
  tab.click("All guests")
  open_card(tab, "Pat O’Neil")
  rename_to(tab, "Pat O'Neil")
  expect text_of(tab, ".guest") == "Ana | Pat O'Neil"
  expect text_of(tab, ".tally") == "2 guests, 1 friendship"
}

test "a card shows its guest's ties, which end by themselves or with the friendship" {
  tab = open_with("Ana comes with Ben and Cleo\nDev comes with Ana\nAna knows Eve")
  open_card(tab, "Ana")
  expect text_of(tab, ".ties span") == "Ben | Cleo | Dev"
  tab.click("Untie Ben")
  expect text_of(tab, ".ties span") == "Cleo | Dev"
    and text_of(tab, ".tally") == "5 guests, 5 friendships"
  tab.click("Remove: Dev")
  expect text_of(tab, ".ties span") == "Cleo"
    and text_of(tab, ".tally") == "5 guests, 4 friendships"

  tab.reload()
  for button in ["List", "Download"] { tab.click(button) }
  expect tab.downloads().map(file => file.text())
    == ["Ana comes with Cleo\nAna knows Ben, Eve\nBen comes with Cleo\nDev\n"]
}

fn enter_friend(tab: BrowserTab, typed: Str) {
  tab.type("Knows", typed)
  tab.press_in("Knows", "enter")
}

test "a whole name links that guest or nobody, and part of a name still finds one" {
  set_time_limit(120s)
  tab = open_with("Adriana knows Ben\nAna knows Dev\nCleo")
  open_card(tab, "Cleo")
  enter_friend(tab, "ana")
  pick_pair(tab, "Cleo", "Dev")
  expect chain_shown(tab) == "Cleo Ana Dev"
  pick_pair(tab, "Cleo", "Ben")
  expect text_of(tab, ".verdict").starts_with("No chain of friends joins Cleo to Ben.")

  enter_friend(tab, "Ana")
  expect text_of(tab, ".tally") == "5 guests, 3 friendships"
  enter_friend(tab, "adri")
  expect chain_shown(tab) == "Cleo Adriana Ben"
    and text_of(tab, ".tally") == "5 guests, 4 friendships"
}

// Most of these are part of another, which comes before or after it in the alphabet.
const nested_names: List<Text> = [
  "Adriana", "Ana", "Ana K", "Diana K", "Al Pat O'Neil", "Pat O'Neil", "Pat O'Neill", "Strauß",
  "Jo Strauss",
]

// A sentence would take each of these for that guest.
fn spellings_of(name: Str) -> List<Text> {
  [
    name,
    unicode.upper(name).replace("'", "ʼ"),
    " {unicode.lower(name).replace(" ", "  ").replace("'", "’")} ",
    "\u{200e}{name.replace(" ", "\u{a0}")}.",
  ]
}

type Standing = stranger | friend | oneself

test "Enter on any spelling of a whole name links that guest, and never another" {
  set_time_limit(300s)
  standing = each(Standing.all)
  tab = open_on(Party())
  tab.set_frame_rate(4)
  for name in nested_names {
    owner: Text = if standing == :oneself { name } else { "Zed" }
    var before = read_party("Zed, {nested_names.join(", ")}")
    if standing == :friend { before.befriend(owner, name) }
    after = read_addition("{owner} knows {name}", before)
    save_list(tab, before)
    open_card(tab, owner)
    for typed in spellings_of(name) {
      save_list(tab, before)
      enter_friend(tab, typed)
      expect stored_party(tab) == after
      tab.press("enter")
      expect stored_party(tab) == after
    }

    tab.click("All guests")
  }
}

test "a friend's whole name still finds the others who have it in theirs" {
  set_time_limit(120s)
  tab = open_with("Cleo knows Ben\nReuben, Benny, Cleopatra")
  open_card(tab, "Cleo")
  tab.type("Knows", "cleo")
  expect text_of(tab, "[role=option]") == "This is Cleo’s own card | Cleopatra"
  tab.type("Knows", "Ben")
  expect text_of(tab, "[role=option]") == "Already knows Ben | Benny | Reuben"
  for key in ["down", "down", "enter"] { tab.press(key) }
  expect stored_party(tab).friends_of("Cleo") == ["Ben", "Reuben"]

  tab.type("Knows", "benny")
  for key in ["escape", "enter"] { tab.press(key) }
  expect stored_party(tab).friends_of("Cleo") == ["Ben", "Benny", "Reuben"]
}

test "of two saved Pats, Enter links the one who's spelled that way" {
  set_time_limit(120s)
  tab = open_on(read_addition("Cleo", two_pats()))
  open_card(tab, "Cleo")
  enter_friend(tab, "pat o’neil")
  expect stored_party(tab).friends_of("Cleo") == ["Pat O’Neil"]
}

test "while the circles are being found, a renamed guest's old name opens no card" {
  set_time_limit(120s)
  tab = open_with("{crowd()}\nJon knows Ben")
  tab.click(dot("Jon"))
  rename_to(tab, "Jonh")
  tab.click(dot("Jon"))
  expect tab.is_visible("Finding the circles…") and tab.count(css("#guest-card")) == 0

  wait(2s)
  tab.click(dot("Jonh"))
  rename_to(tab, "John")
  expect stored_party(tab).friends_of("Ben") == ["John"]
}

type JonsEdit = rename | remove | befriend | unfriend | untie

// On Jon's card, where he comes with Ben and doesn't know Cleo.
fn edit_jon(tab: BrowserTab, card_edit: JonsEdit) {
  match card_edit {
    :rename => rename_to(tab, "John")
    :remove => tab.click("Remove from the list")
    :befriend => enter_friend(tab, "Cleo")
    :unfriend => tab.click("Remove: Ben")
    :untie => tab.click("Untie Ben")
  }
}

test "whoever another tab renames unheard, a card makes its edit or says that it changed nothing" {
  set_time_limit(300s)
  card_edit = each(JonsEdit.all)
  ours = read_party("Jon comes with Ben\nCleo")
  for renamed in ours.names() {
    tab = open_tab("/", browser: renamed)
    save_list(tab, ours)
    open_card(tab, "Jon")
    var theirs = copy ours
    _ = theirs.rename(renamed, "Zed")
    save_unheard(tab, theirs)
    edit_jon(tab, card_edit)

    is_about_them = match renamed {
      "Ben" => card_edit is :unfriend | :untie
      "Cleo" => card_edit is :befriend
      else => true
    }

    expect (stored_party(tab) == theirs) == is_about_them
    expect tab.is_visible(
      "Nothing was changed, since another tab has renamed or removed {renamed}."
    ) == is_about_them
  }
}

test "a card that's open closes as soon as its guest leaves, though the circles aren't found yet" {
  set_time_limit(120s)
  is_undone = each(true, false)
  tab = open_with(crowd())
  enter(tab, "Jon")
  wait(2s)
  tab.click(css(".name-tag", text: "Jon"))
  if is_undone { tab.click("Undo") } else { save_list(tab, read_party(crowd())) }

  expect tab.is_visible("Finding the circles…") and tab.count(css("#guest-card")) == 0
}

test "a guest who knows nobody is a circle of one, and their card invites no stranger" {
  set_time_limit(120s)
  tab = open_with("Ana, Ben and Cleo know each other\nDev, Eve")
  expect text_of(tab, ".count") == "3 circles" and text_of(tab, ".loners") == "Know nobody yet:"
  expect text_of(tab, "#circles h3") == "Ana’s circle · 3 | Each in a circle of one"
  expect text_of(tab, ".circle:last-child .name-tag") == "Dev | Eve"
  expect text_of(tab, "#indispensable p") == "Nobody. No one guest’s absence would part any others."

  open_card(tab, "Dev")
  expect text_of(tab, ".standing") == "In a circle of one."
  tab.type("Knows", "Zed")
  expect tab.screen().contains("No other guest has that name.")
  tab.press_in("Knows", "enter")
  expect text_of(tab, ".tally") == "5 guests, 3 friendships"
}

test "a saved phantom is still there, and can be renamed, merged or removed" {
  tab = open_with_saved_friends("Cleo", "his wife")
  for (typed, button, guests, tally) in [
    ("Eve", "Rename", "Ana | Cleo | Eve", "3 guests, 1 friendship"),
    ("Ana", "Merge", "Ana | Cleo", "2 guests, 1 friendship"),
    ("his wife", "Remove from the list", "Ana | Cleo", "2 guests, 0 friendships"),
  ] {
    expect text_of(tab, ".guest") == "Ana | Cleo | his wife"
    open_card(tab, "his wife")
    tab.type("Name", typed)
    tab.click(button)
    expect text_of(tab, ".guest") == guests and text_of(tab, ".tally") == tally
    if tab.is_visible("All guests") { tab.click("All guests") }
    tab.click("Undo")
  }
}
