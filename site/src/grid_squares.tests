import test_tabs { css, wait }
import ./helpers/pages { chain_shown, open_with, point_of }

with test_tabs

// The alphabet mixes the two circles, so the grid has to sort them out.
const two_circles = "A, C, E know each other\nB, D, F know each other\nE knows B"

test "the grid has a square for each friendship, with each circle in a block" {
  tab = open_with(two_circles)
  tab.click("Grid")
  wait(2s)
  expect tab.texts(css(".guest")).sorted_by(name => point_of(tab, name).y).join("") == "ACEBDF"

  surface = tab.bounding_box(css(".surface"))
  var rows = List.filled(6, List<Text>.filled(6, "."))
  for box in tab.bounding_boxes(css(".square")) {
    rows[sixth(box.y - surface.y, surface.height)][sixth(box.x - surface.x, surface.width)] = "#"
  }

  expect rows.map(row => row.join(""))
    == [".##...", "#.#...", "##.#..", "..#.##", "...#.#", "...##."]
  headings = tab.bounding_boxes(css(".heading"))
  expect headings.map(box => sixth(box.x + box.width / 2.0 - surface.x, surface.width))
    == [0, 3, 1, 4, 2, 5]
}

fn sixth(offset: F64, whole: F64) -> Int { (6.0 * offset / whole).floor().to_int_clamped() }

test "pointing at a square lights the chain from its row to its column" {
  tab = open_with(two_circles)
  tab.click("Grid")
  wait(2s)
  square = tab.bounding_box(css(".surface")).width / 6.0
  tab.point_at(css(".surface"), 4.5 * square, 1.5 * square)
  expect chain_shown(tab) == "C E B D"
  expect tab.count(css(".step")) == 3
}

test "lifting a guest out fades their squares, and outlines the block that drifts" {
  tab = open_with(two_circles)
  tab.click("Grid")
  tab.click("Lift out E")
  wait(2s)
  expect tab.count(css(".square.severed")) == 2 * 3 and tab.count(css(".block.adrift")) == 1
  expect tab.texts(css(".guest")).sorted_by(name => point_of(tab, name).y).join("") == "BDFEAC"
}
