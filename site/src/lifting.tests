import test_tabs { BrowserTab, css, wait }
import ./helpers/pages { chain_shown, open_still, open_with, pick_pair, point_of, text_of }

with test_tabs

// How near Ruth's three neighbors come to anyone else but her.
fn neighbors_gap(tab: BrowserTab) -> F64 {
  neighbors: List<Text> = ["Hazel", "June", "Otto"]
  others = tab.texts(css(".guest")).filter(name => name != "Ruth" and not neighbors.has(name))
  (near, far) =
    (neighbors.map(name => point_of(tab, name)), others.map(name => point_of(tab, name)))
  near.flat_map(a => far.map(b => a.distance_to(b))).min() else never
}

test "the panel says who holds the sample together, and lists each guest in one circle" {
  tab = open_still()
  expect text_of(tab, "#indispensable .name-tag") == "Rosa | Priya | Ruth"
  expect tab.texts(css("#indispensable small")) == [6, 5, 3].map(n => "keeps {n} guests in touch")
  expect text_of(tab, "#bridges .name-tag") == "Marco | Tom | Noor | Sam"
  expect text_of(tab, "#bridges small") == "knows Tom | knows Marco | knows Sam | knows Noor"
  expect tab.texts(css("#circles h3"))[0] == "Abby’s circle · 9"
  expect text_of(tab, ".circle:last-child .name-tag") == "Elsa | Finn | Ravi | Tariq | Zoë"
  expect tab.texts(css("#circles .name-tag")).sorted() == tab.texts(css(".guest"))
}

test "lifting out Ruth sets her neighbors adrift, until she's put back" {
  tab = open_still()
  pick_pair(tab, "June", "Liam")
  together = neighbors_gap(tab)
  tab.click("Lift out Ruth")
  wait(2s)
  expect text_of(tab, ".banner p") == "Without Ruth, 3 guests drift away from 36 others."
  expect text_of(tab, ".drifting .name-tag") == "Hazel | June | Otto"
  expect text_of(tab, ".drifting p") == "To keep them close, introduce Hazel to Abby."
  expect text_of(tab, ".guest.adrift") == "Hazel | June | Otto"
  expect tab.count(css(".friendship.severed")) == 5
  expect neighbors_gap(tab) > 2.0 * together
  expect text_of(tab, ".verdict")
    .starts_with("Without Ruth: No chain of friends joins June to Liam.")

  tab.click("Put back")
  wait(2s)
  expect neighbors_gap(tab) == together
  expect chain_shown(tab) == "June Hazel Ruth Abby Theo Hannah Liam"
}

test "a chain goes the long way round a guest who can be spared" {
  tab = open_still()
  pick_pair(tab, "Tom", "Nonna")
  tab.click("Lift out Rosa")
  tab.click("Lift out Marco")
  expect text_of(tab, ".guest.lifted") == "Marco"
  expect text_of(tab, ".banner p") == "Without Marco, nobody drifts away."
  expect chain_shown(tab) == "Tom Callum Dev Gia Nonna"
  pick_pair(tab, "Tom", "Marco")
  expect text_of(tab, ".verdict") == "Marco is lifted out, and can’t meet anyone just now."
  tab.press("escape")
  expect tab.count(css(".guest.lifted")) == 0
}

test "each group that drifts is listed by itself" {
  tab = open_with("Hub knows Ana, Ben, Cleo\nDev knows Cleo\nEve")
  tab.click("Lift out Hub")
  expect text_of(tab, ".banner p") == "Without Hub, 2 guests drift away from 2 others, in 2 groups."
  expect text_of(tab, ".drifting strong") == "1 guest drifts away | 1 guest drifts away"
  expect text_of(tab, ".guest.adrift") == "Ana | Ben"
}
