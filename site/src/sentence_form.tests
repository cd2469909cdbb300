import test_tabs { BrowserTab, css, wait }
import ./helpers/pages {
  asks_before_reload, chain_shown, enter, open_editor, open_with, pick_pair, text_of,
}

with test_tabs

test "a sentence that would invent a guest is refused, and kept for mending" {
  tab = open_with("")
  for (sentence, phantom) in [
    ("Ana, Ben and Cleo know each other from work", "each other from work"),
    ("Ana and Ben are friends", "Ben are friends"),
    ("Ana is married to Ben", "Ana is married to Ben"),
    ("Ana knows Ben (from school)", "Ben (from school)"),
    ("Ana knows Ben too", "Ben too"),
    ("Ana doesnt know Ben", "Ana doesnt"),
  ] {
    enter(tab, sentence)
    expect text_of(tab, ".tally") == "0 guests, 0 friendships"
    expect tab.value("Who knows whom?") == sentence
    expect text_of(tab, ".refused")
      == "“{phantom}” doesn’t look like a name. Use just names, as in “Ana knows Ben and Cleo”."
  }
}

test "a group can already know each other, with an exclamation mark" {
  tab = open_with("Ana, Ben and Cleo already know each other!")
  expect text_of(tab, ".tally") == "3 guests, 3 friendships"
  expect text_of(tab, ".guest.indispensable") == ""
  pick_pair(tab, "Ana", "Ben")
  expect text_of(tab, ".verdict") == "Ana and Ben already know each other."
}

test "the Ana who already knows Ben is the Ana on the list" {
  tab = open_with("Ana knows Cleo")
  enter(tab, "Ana already knows Ben")
  wait(2s)
  expect text_of(tab, ".tally") == "3 guests, 2 friendships"
  expect text_of(tab, ".guest.indispensable") == "Ana"
  pick_pair(tab, "Ben", "Cleo")
  expect chain_shown(tab) == "Ben Ana Cleo"
}

test "one line that would invent a guest stops them all, whether pasted or edited as text" {
  set_time_limit(120s)
  lines = "Cleo knows Dev\nAna knows Ben and his wife"
  tab = open_with(lines)
  expect text_of(tab, ".tally") == "0 guests, 0 friendships"
  expect text_of(tab, ".refused").starts_with("Line 2: “his wife” doesn’t look like a name.")
  expect tab.value("Who knows whom?") == lines

  open_editor(tab)
  tab.type("Sentences", lines)
  tab.click("Save")
  expect text_of(tab, ".editor .alert")
    .starts_with("Line 2, “Ana knows Ben and his wife”: “his wife” doesn’t look like a name.")
  expect tab.value("Sentences") == lines
  tab.click("Cancel")
  expect text_of(tab, ".tally") == "0 guests, 0 friendships"
}

test "the preview names all ten newcomers before any is added" {
  tab = open_with("")
  names = "Ana, Ben, Cleo, Dev, Eve, Finn, Gia, Hal, Ida and Joe"
  tab.type("Who knows whom?", "{names} know each other")
  expect text_of(tab, "#sentence-hint") == "Adds 45 friendships, and invites {names}."
  expect text_of(tab, ".tally") == "0 guests, 0 friendships"
}

test "a preview of 300 newcomers fits in the window with Add, even on a phone" {
  set_time_limit(120s)
  tab = open_with("")
  names = List.filled_by(300, number => "Guest Number {number.zero_pad(3)}")
  tab.paste("Who knows whom?", names.join("\n"))
  expect text_of(tab, "#sentence-hint") == "Invites {names[..299].join(", ")} and {names[299]}."
  for (width, height) in [(1280, 720), (360, 740)] {
    tab.resize(width, height)
    preview = tab.bounding_box(css("#sentence-hint"))
    expect preview.y + preview.height - tab.bounding_box("Add").y < F64(height)
    expect not tab.overflows_horizontally(css("html"))
  }

  // The keyboard has to reach it to scroll it.
  tab.press_in("Add", "tab")
  expect tab.is_focused(css("#sentence-hint"))
}

test "Pat O'Neil is one guest, whether the apostrophe was typed or pasted" {
  tab = open_with("Ana knows Pat O'Neil")
  enter(tab, "pat o’neil knows Ben")
  expect text_of(tab, ".tally") == "3 guests, 2 friendships"
  pick_pair(tab, "Ana", "Ben")
  expect chain_shown(tab) == "Ana Pat O'Neil Ben"
  expect text_of(tab, ".guest.indispensable") == "Pat O'Neil"
}

fn households_shown(tab: BrowserTab) -> List<Text> {
  tab.click("Tables")
  List.filled_by(tab.count(css(".household")), position => {
    tab.texts(css(".household:nth-child({position + 1}) .member")).join(", ")
  })
}

test "each guest's plus-one is their own, and is the same guest when they're named again" {
  set_time_limit(120s)
  tab = open_with("")
  tab.type("Who knows whom?", "Ana comes with a guest\nBen comes with a plus-one")
  expect text_of(tab, "#sentence-hint")
    == "Adds 2 friendships and 2 ties, and invites Ana, Ana’s guest, Ben and Ben’s guest."
  tab.click("Add")
  expect text_of(tab, ".tally") == "4 guests, 2 friendships"
  expect households_shown(tab) == ["Ana, Ana’s guest", "Ben, Ben’s guest"]
  pick_pair(tab, "Ana", "Ben")
  expect text_of(tab, ".verdict").starts_with("No chain")

  enter(tab, "ana comes with A Guest\nAna's guest knows Ben")
  expect text_of(tab, ".tally") == "4 guests, 3 friendships"
  expect households_shown(tab) == ["Ana, Ana’s guest", "Ben, Ben’s guest"]
  pick_pair(tab, "Ana", "Ben’s guest")
  expect chain_shown(tab) == "Ana Ana’s guest Ben Ben’s guest"
}

test "a plus-one is named after the sentence's first guest, and Anna Guest isn't one" {
  set_time_limit(120s)
  tab = open_with(
    "Ana comes with Ben and a guest\nCleo and Dev come with a guest\nEve comes with Anna Guest"
  )
  expect text_of(tab, ".tally") == "8 guests, 7 friendships"
  expect households_shown(tab)
    == ["Ana, Ana’s guest, Ben", "Anna Guest, Eve", "Cleo, Cleo’s guest, Dev"]
}

test "each kind of mistake gets its own advice, and adds nobody" {
  tab = open_with("")
  for (sentence, advice) in [
    ("Ana comes with", "Put a name on each side of “comes with”."),
    ("Ana know each other", "It takes two or more to know each other."),
    (
      "Ana knows Ben and comes with Cleo",
      "Use “knows” or “comes with” just once in each sentence.",
    ),
    ("Ana knows everyone", "Name each person, since only those you name are linked."),
    (",", "Type a name, or a sentence such as “Ana knows Ben”."),
  ] {
    enter(tab, sentence)
    expect text_of(tab, ".refused") == advice
      and text_of(tab, ".tally") == "0 guests, 0 friendships"
  }
}

test "half a sentence is kept for mending, and adds nobody" {
  tab = open_with("Ana")
  enter(tab, "Ben knows Cleo\nDev knows")
  expect text_of(tab, ".refused") == "Line 2: Say who it is that they know."
  expect tab.value("Who knows whom?") == "Ben knows Cleo\nDev knows"
  expect text_of(tab, ".tally") == "1 guest, 0 friendships"
}

test "the browser asks before it drops sentences that weren't added" {
  is_added = each(false, true)
  tab = open_with("Ana")
  tab.type("Who knows whom?", "Ben knows Cleo")
  if is_added { tab.click("Add") }
  expect asks_before_reload(tab) == not is_added
}
