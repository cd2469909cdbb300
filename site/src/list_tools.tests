import test_tabs { BrowserTab, css }
import ./pages { open_with, text_of }

with test_tabs

fn edit_as_text(tab: BrowserTab, text: Str) {
  for button in ["List", "Edit as text"] { tab.click(button) }
  tab.press_in("Sentences", "ctrl+a")
  tab.paste("Sentences", text)
}

test "the editor names who would leave and who would be new, before Save" {
  set_time_limit(120s)
  tab = open_with("Ana knows Ben\nCleo knows Dev\nEve")
  for (button, guests) in [
    ("Cancel", "Ana | Ben | Cleo | Dev | Eve"),
    ("Save", "Ana | Ben | Eve | Finn"),
  ] {
    edit_as_text(tab, "Ana knows Ben\nEve knows Finn")
    expect text_of(tab, ".leaving") == "2 guests would leave: Cleo and Dev."
    expect text_of(tab, ".arriving") == "1 guest would be new: Finn."
    tab.click(button)
    expect text_of(tab, ".guest") == guests
  }
}
