import test_tabs { css, wait }
import ./helpers/pages { chain_shown, open_on, open_still, pick_pair, place_of, point_of }
import ./helpers/weddings { wedding_of }
import ./labels { stacked }

with test_tabs

const middle = Point { x: 520.0, y: 340.0 }

test "the ring has everyone on it, a circle at a time, and a lifted guest in its middle" {
  tab = open_still()
  tab.click("Ring")
  wait(2s)
  radius = point_of(tab, "Abby").distance_to(middle)
  var clockwise = List<(Int, Text)>()
  for name in tab.texts(css(".guest")) {
    offset = point_of(tab, name).minus(middle)
    expect offset.distance_to(Point {}).is_near(radius, 0.2)
    clockwise.push(
      (offset.x.atan2(-offset.y).to_degrees().round().to_int_clamped().floor_mod(360), name)
    )
  }

  order = clockwise.sorted().map(((_, name)) => name).join(" ")
  for circle in 1..=6 {
    expect order.contains(tab.texts(css(".circle:nth-of-type({circle}) .name-tag")).join(" "))
  }

  expect tab.count(css(".arc")) == 6
  tab.click("Lift out Ruth")
  wait(2s)
  expect point_of(tab, "Ruth") == middle
  expect tab.count(css(".arc")) == 7 and tab.count(css(".arc.adrift")) == 1
}

test "a fold that's interrupted ends where it should, with the chain still lit" {
  tab = open_still()
  pick_pair(tab, "Tom", "Nonna")
  home = place_of(tab, "Tom")
  tab.click("Ring")
  wait(600ms)
  expect place_of(tab, "Tom") != home
  tab.click("Web")
  wait(2s)
  expect place_of(tab, "Tom") == home and chain_shown(tab) == "Tom Marco Nonna"
}

test "in a window of 1280 by 800, the names of 118 guests are apart, and large enough to read" {
  set_time_limit(300s)
  (has_surnames, least_height) = each((false, 12.0), (true, 10.0))
  tab = open_on(wedding_of(118, 1, has_surnames: has_surnames))
  tab.resize(1280, 800)
  tab.set_frame_rate(1)
  wait(3s)
  var taken = ["Zoom in", "Zoom out", "Show all"].map(button => tab.bounding_box(button))
  for name in tab.texts(css(".guest")) {
    box = tab.bounding_box(css(".guest[data-name='{name}'] text"))
    expect box.height / F64(stacked(name).size) >= least_height
    expect not taken.any(other => other.overlaps(box))
    taken.push(box)
  }
}
