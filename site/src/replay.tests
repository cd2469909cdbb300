import test_tabs { css, wait }
import ./helpers/pages { chain_shown, enter, open_card, open_still, pick_pair, place_of, text_of }

with test_tabs

test "the cuts are replayed one at a time, and end at the circles that fit best" {
  tab = open_still()
  tab.click("Watch the cuts")
  expect text_of(tab, ".count") == "1 circle"
  expect text_of(tab, ".banner p") == "Cut 1 of 9: Marco–Tom carries about 238 shortest routes."
  wait(2s)
  expect text_of(tab, ".banner p") == "Cut 2 of 9: Dev–Gia carries 351 shortest routes."
  expect tab.count(css(".friendship.severed")) == 1 and tab.count(css(".snip")) == 1
  snip = tab.attribute(css(".snip"), "d") else never
  expect snip.starts_with("M{place_of(tab, "Dev")} ") and snip.ends_with(" {place_of(tab, "Gia")}")
  wait(2s)
  expect tab.count(css(".circle-disc")) == 2

  // A cut is only a way of finding circles, so its two guests are still friends.
  pick_pair(tab, "Tom", "Nonna")
  expect chain_shown(tab) == "Tom Marco Nonna"
  wait(14s)
  expect text_of(tab, ".count") == "6 circles" and tab.is_visible("Watch the cuts")
  expect tab.count(css(".friendship.severed")) == 0
}

test "a replay gives way to whatever the hosts do next" {
  tab = open_still()
  tab.click("Watch the cuts")
  tab.click("Lift out Rosa")
  expect text_of(tab, ".banner p") == "Without Rosa, 6 guests drift away from 33 others."
  expect text_of(tab, ".count") == "6 circles"

  tab.click("Watch the cuts")
  wait(4s)
  tab.click("Start your own")
  wait(4s)
  enter(tab, "Ana knows Ben")
  expect text_of(tab, ".count") == "1 circle" and tab.is_disabled("Watch the cuts")
}

test "wherever the slider is, each guest is in one circle" {
  tab = open_still()
  for stage in [1, 4, 7] {
    tab.type("Number of circles", "{stage}")
    expect text_of(tab, ".count") == "{stage + 1} circles"
    expect tab.count(css(".circle-disc")) == stage + 1
    expect tab.texts(css("#circles .name-tag")).sorted() == tab.texts(css(".guest"))
  }

  expect text_of(tab, ".circle:last-child .name-tag") == "Priya"
  tab.click("Reset")
  expect text_of(tab, ".count") == "6 circles" and tab.value("Number of circles") == "5"
}

test "the bridges and a guest's card follow the slider" {
  tab = open_still()
  expect tab.count(css(".guest.bridge")) == 4
  tab.type("Number of circles", "0")
  expect tab.count(css(".guest.bridge")) == 0
  open_card(tab, "Tom")
  expect text_of(tab, ".standing").starts_with("One of 40 in ")
}

test "a change to the list brings back the circles that fit best" {
  tab = open_still()
  tab.type("Number of circles", "1")
  open_card(tab, "Ravi")
  tab.type("Knows", "Finn")
  tab.click(css("[role=option]", text: "Finn"))
  expect text_of(tab, ".count") == "6 circles" and tab.is_visible("best fit")
}

test "skipping to the end, or going to Tables, ends a replay at the circles that fit best" {
  tab = open_still()
  ways_out: List<List<Text>> = [["Skip to the end"], ["Tables", "Web"]]
  for buttons in ways_out {
    tab.click("Watch the cuts")
    expect text_of(tab, ".count") == "1 circle"
    for button in buttons { tab.click(button) }
    expect text_of(tab, ".count") == "6 circles" and tab.is_visible("best fit")
    expect text_of(tab, ".banner p") == "" and tab.is_visible("Watch the cuts")
  }
}
