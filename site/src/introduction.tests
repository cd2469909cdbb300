import test_tabs { css, wait }
import ./helpers/pages {
  chain_shown, dot, enter, open_still, open_with, pick_pair, place_of, rest_on, text_of,
}

with test_tabs

test "hovering over two strangers lights the chain between them" {
  tab = open_still()
  rest_on(tab, "Marco")
  expect text_of(tab, ".verdict") == "Now point at someone Marco should meet."
  expect tab.count(css(".friendship.lit")) == 5

  tab.hover(dot("Dev"))
  expect chain_shown(tab) == "Marco Enzo Gia Dev"
  expect text_of(tab, ".verdict") == "3 steps, through 2 go-betweens. No chain is shorter."
  expect text_of(tab, ".guest.lit") == "Dev | Enzo | Gia | Marco"
  expect tab.count(css(".step")) == 3
  for position, (from, to) in [("Marco", "Enzo"), ("Enzo", "Gia"), ("Gia", "Dev")] {
    path = tab.attribute(css(".step:nth-of-type({position + 1})"), "d") else never
    expect path.starts_with("M{place_of(tab, from)} ") and path.ends_with(" {place_of(tab, to)}")
  }
}

test "a guest who's only passed over isn't chosen, and the chain outlasts the pointer" {
  tab = open_still()
  rest_on(tab, "Tom")
  tab.hover(dot("Mei"))
  wait(100ms)
  rest_on(tab, "Nonna")
  tab.hover(dot("Walt"))
  tab.hover(css("h1"))
  wait(1s)
  expect chain_shown(tab) == "Tom Marco Nonna"
  expect text_of(tab, ".verdict") == "2 steps: Marco knows them both."
}

test "the chain is between the last two guests that were rested on" {
  tab = open_still()
  for name in ["Tom", "Nonna", "Tom", "Mei"] { rest_on(tab, name) }
  expect text_of(tab, ".verdict") == "Tom and Mei already know each other."
  tab.press("escape")
  expect chain_shown(tab) == "" and tab.count(css(".guest.lit")) == 0
}

test "two guests can be picked by name" {
  tab = open_still()
  tab.type("Second guest", "Ravi")
  tab.type("First guest", "Walt")
  expect chain_shown(tab) == "Walt Bea Maggie Rosa Marco Tom Priya Finn Elsa Ravi"
  tab.type("First guest", "Ravi")
  expect text_of(tab, ".verdict") == "Ravi needs no introduction to Ravi."
  tab.click("Clear")
  expect tab.value("First guest") == "" and tab.value("Second guest") == ""
}

test "Émile comes under E, in the pickers and in a tie between two chains" {
  tab = open_with("Zoë, Émile, Eve, Ana, Özil, Pat, Dev")
  for picker in ["First guest", "Second guest"] {
    expect text_of(tab, "select[aria-label='{picker}'] option")
      == "someone | Ana | Dev | Émile | Eve | Özil | Pat | Zoë"
  }

  enter(tab, "Ana and Dev know Eve and Émile")
  pick_pair(tab, "Ana", "Dev")
  expect chain_shown(tab) == "Ana Émile Dev"
}
