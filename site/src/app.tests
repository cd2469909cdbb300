import test_tabs { css, open_blank_tab, open_tab, wait }
import ./helpers/pages {
  chain_shown, dot, enter, open_still, open_with, pick_pair, place_of, rest_on, tables_shown,
  text_of, totals_shown,
}

with test_tabs

test "a first visit shows the sample, in its circles, with its indispensable guests lit" {
  tab = open_tab("/")
  expect tab.count(css(".guest")) == 40
  expect tab.count(css(".friendship")) == 88
  expect tab.count(css(".friendship.crossing")) == 9
  expect tab.count(css(".circle-disc")) == 6
  expect tab.texts(css(".circle-title")).sorted()
    == ["Abby", "Bea", "Elsa", "Hannah", "Nonna", "Tom"].map(name => "{name}’s circle")
  expect tab.texts(css(".guest.indispensable")) == ["Priya", "Rosa", "Ruth"]
  expect tab.texts(css(".guest.bridge")) == ["Marco", "Noor", "Sam", "Tom"]
}

test "README.md's example runs as it's shown" {
  set_time_limit(120s)
  tab = open_still()
  tab.paste(
    "Who knows whom?",
    """
      Ana, Ben and Cleo know each other
      Dev, Eve and Finn know each other
      Cleo knows Dev
      Finn comes with a guest
      """,
  )
  tab.click("Add")
  wait(2s)
  expect text_of(tab, ".tally") == "7 guests, 8 friendships"
  expect text_of(tab, "#circles h3") == "Finn’s circle · 4 | Ana’s circle · 3"
  expect text_of(tab, "#circles .name-tag") == "Dev | Eve | Finn | Finn’s guest | Ana | Ben | Cleo"
  expect text_of(tab, ".guest.glowing") == "Cleo | Dev"
    and text_of(tab, ".guest:has(.pip)") == "Finn"
  expect text_of(tab, "#indispensable .name-tag") == "Dev | Cleo"
  expect text_of(tab, "#indispensable small") == "keeps 3 guests in touch | keeps 2 guests in touch"
  tab.click("Lift out Dev")
  expect text_of(tab, ".banner p") == "Without Dev, 3 guests drift away from 3 others."
  tab.click("Put back")
  wait(2s)

  for name in ["Ana", "Eve"] { rest_on(tab, name) }
  expect chain_shown(tab) == "Ana Cleo Dev Eve"
  expect text_of(tab, ".verdict") == "3 steps, through 2 go-betweens. No chain is shorter."

  for button in ["Tables", "Add a table"] { tab.click(button) }
  tab.type("Seats at all tables", "4 seats")
  tab.click("Seat everyone")
  expect tables_shown(tab) == ["Dev Eve Finn Finn’s guest", "Ana Ben Cleo"]
  expect totals_shown(tab) == "7 of 7, 0, 7 of 8"
}

test "guests have the same color just when they're in the same circle" {
  tab = open_with("Ana knows Cleo\nBen knows Dev")
  colors = tab.texts(css(".guest")).map(name => tab.attribute(css("[data-name={name}]"), "style"))
  [ana, ben, cleo, dev] = colors else never
  expect ana == cleo and ben == dev and ana != ben
}

test "the lines that are drawn join just the guests who know each other" {
  tab = open_with("Ana knows Cleo\nBen knows Cleo and Dev\nEve")
  names = Map.of(tab.texts(css(".guest")), name => (place_of(tab, name), name))
  var joined = List<Text>()
  for line in 1..=tab.count(css(".friendship")) {
    path = tab.attribute(css(".friendship:nth-of-type({line})"), "d") else never
    [x1, y1, _, _, x2, y2] = path[1..].words().list() else never
    joined.push(["{x1} {y1}", "{x2} {y2}"].filter_map(place => names.get(place)).join(" "))
  }

  expect joined == ["Ana Cleo", "Ben Cleo", "Ben Dev"]
}

// Thirty circles of ten stand in a row, and the last guest of each knows the first of the next.
fn large_party() -> Text {
  var text = ""
  for circle in 0..30 {
    text.add("{List.filled_by(10, guest => "G{circle}-{guest}").join(", ")} know each other\n")
    if circle > 0 { text.add("G{circle - 1}-9 knows G{circle}-0\n") }
  }

  text
}

test "a party of 300 is worked out, and no chain is shown while it's out of date" {
  set_time_limit(1200s)
  tab = open_still()
  tab.click("Start your own")
  enter(tab, large_party())
  wait(2s)
  expect text_of(tab, ".tally") == "300 guests, 1,379 friendships"
  expect text_of(tab, ".count") == "30 circles"
  expect tab.count(css(".guest.indispensable")) == 58
  pick_pair(tab, "G0-0", "G29-9")
  expect text_of(tab, ".verdict").starts_with("59 steps")

  enter(tab, "G0-1 knows G29-9")
  expect tab.is_visible("Finding the circles…") and chain_shown(tab) == ""
  wait(2s)
  expect chain_shown(tab) == "G0-0 G0-1 G29-9"
  expect tab.count(css(".guest.indispensable")) == 0
}

test "on a phone the page fits, and two taps light a chain" {
  set_time_limit(120s)
  tab = open_blank_tab()
  tab.add_touch_screen()
  tab.resize(360, 740)
  tab.visit("/")
  wait(2s)
  tab.tap(dot("Tom"))
  wait(1s)
  tab.tap(dot("Nonna"))
  expect chain_shown(tab) == "Tom Marco Nonna"
  expect not tab.overflows_horizontally(css("html"))
}

test "a phone's pickers have room for their word" {
  set_time_limit(120s)
  tab = open_still()
  for width in [320, 360, 600] {
    tab.resize(width, 740)
    (first, second) = (tab.bounding_box("First guest"), tab.bounding_box("Second guest"))
    expect first.width >= 120.0 and second.width >= 120.0 and first.y == second.y
  }
}

test "the hosts are always told to leave themselves out, and an empty page counts no circles" {
  tab = open_tab("/")
  expect tab.has_text(css("main > header"), "Leave yourselves out") and tab.is_visible("best fit")
  tab.click("Start your own")
  expect not tab.is_visible("best fit") and tab.count(css(".count")) == 0
  enter(tab, "Ana")
  expect tab.has_text(css("main > header"), "Leave yourselves out") and tab.is_visible("best fit")
}

test "a very long name is wrapped wherever a phone shows it" {
  set_time_limit(120s)
  long = "wolfgang_wolfeschlegelsteinhausenbergerdorff@example.com"
  tab = open_with("{long}, Ana and Ben know each other\n{long}, Cleo and Dev know each other")
  tab.resize(360, 740)
  pick_pair(tab, "Ana", "Cleo")
  for button in ["Lift out {long}", "Watch the cuts", css("#circles .name-tag", text: long)] {
    tab.click(button)
    expect not tab.overflows_horizontally(css("html, aside, .stage footer"))
  }
}

test "for someone who asks for less motion, the guests go straight to their places" {
  set_time_limit(120s)
  tab = open_blank_tab()
  tab.set_reduced_motion(true)
  tab.visit("/")
  at_first = place_of(tab, "Tom")
  wait(2s)
  expect place_of(tab, "Tom") == at_first
}

test "no run of clicks and keys breaks the page" {
  set_time_limit(120s)
  open_still().run_random_steps(100)
}
