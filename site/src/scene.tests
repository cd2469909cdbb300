import test_tabs { css, wait }
import ./pages { chain_shown, open_still, pick_pair, place_of, point_of }

with test_tabs

const middle = Point { x: 520.0, y: 340.0 }

test "the ring has everyone on it, a circle at a time, and a lifted guest in its middle" {
  tab = open_still()
  tab.click("Ring")
  wait(2s)
  radius = point_of(tab, "Abby").distance_to(middle)
  var clockwise = List<(Int, Text)>()
  for name in tab.texts(css(".guest")) {
    offset = point_of(tab, name).minus(middle)
    expect offset.distance_to(Point {}).is_near(radius, 0.2)
    clockwise.push(
      (offset.x.atan2(-offset.y).to_degrees().round().to_int_clamped().floor_mod(360), name)
    )
  }

  order = clockwise.sorted().map(((_, name)) => name).join(" ")
  for circle in 1..=6 {
    expect order.contains(tab.texts(css(".circle:nth-of-type({circle}) .name-tag")).join(" "))
  }

  expect tab.count(css(".arc")) == 6
  tab.click("Lift out Ruth")
  wait(2s)
  expect point_of(tab, "Ruth") == middle
  expect tab.count(css(".arc")) == 7 and tab.count(css(".arc.adrift")) == 1
}

test "a fold that's interrupted ends where it should, with the chain still lit" {
  tab = open_still()
  pick_pair(tab, "Tom", "Nonna")
  home = place_of(tab, "Tom")
  tab.click("Ring")
  wait(600ms)
  expect place_of(tab, "Tom") != home
  tab.click("Web")
  wait(2s)
  expect place_of(tab, "Tom") == home and chain_shown(tab) == "Tom Marco Nonna"
}
