import test_tabs { css, open_tab, wait }

with test_tabs

test "a first visit shows the sample, in its circles, with its indispensable guests lit" {
  tab = open_tab("/")
  expect tab.count(css(".guest")) == 40
  expect tab.count(css(".friendship")) == 88
  expect tab.count(css(".friendship.crossing")) == 9
  expect tab.count(css(".round-table")) == 6
  expect tab.texts(css(".circle-title")).sorted()
    == ["Abby", "Bea", "Elsa", "Hannah", "Nonna", "Tom"].map(name => "{name}’s circle")
  expect tab.texts(css(".guest.indispensable")) == ["Priya", "Rosa", "Ruth"]
  expect tab.texts(css(".guest.bridge")) == ["Marco", "Noor", "Sam", "Tom"]
}
