// Undo and Redo on the page. What other tabs do to them is in other_tabs.tests.
import test_tabs { wait }
import ./helpers/pages { chain_shown, dot, enter, open_with, pick_pair, rename_to, text_of }

with test_tabs

test "the chain follows each change, undo and redo, even while the guests are moving" {
  tab = open_with("Ben knows Cleo\nDev knows Eve")
  pick_pair(tab, "Ben", "Eve")
  expect text_of(tab, ".verdict").starts_with("No chain of friends joins Ben to Eve.")
  enter(tab, "Ana knows Cleo and Dev")
  expect chain_shown(tab) == "Ben Cleo Ana Dev Eve"
  wait(600ms)
  tab.click("Undo")
  expect chain_shown(tab) == ""
  wait(600ms)
  tab.click("Redo")
  expect chain_shown(tab) == "Ben Cleo Ana Dev Eve" and tab.is_disabled("Redo")
}

test "the last 100 changes can be undone, and an undo is saved" {
  set_time_limit(120s)
  tab = open_with("G0")
  tab.click(dot("G0"))
  for number in 1..=101 { rename_to(tab, "G{number}") }

  for _ in 0..100 { tab.click("Undo") }
  expect tab.is_disabled("Undo")
  tab.reload()
  expect text_of(tab, ".guest") == "G1"
}
