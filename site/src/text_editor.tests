import test_tabs { BrowserTab, css, wait }
import ./helpers/pages {
  add_in_editor, asks_before_reload, member, open_editor, open_on, open_with,
  open_with_saved_friends, rename_to, rewrite_in_editor, text_of,
}
import ./helpers/parties { two_pats }
import ./helpers/stored { save_json, save_list, save_unheard, stored_party }
import ./reading { read_addition, read_party }
import ./writing { write_party }

with test_tabs

test "the list is edited as text, and downloaded" {
  tab = open_with("Ben knows Ana and Cleo")
  open_editor(tab)
  expect tab.value("Sentences") == "Ana knows Ben\nBen knows Cleo\n"
  tab.type("Sentences", "Ana\nknows Dev")
  tab.click("Save")
  expect tab.is_visible("Line 2, “knows Dev”: Put a name before “knows”.")
  tab.type("Sentences", "Ana\nEve knows Dev")
  tab.press("escape")
  tab.click("Save")
  tab.click("List")
  tab.click("Download")
  expect tab.downloads().map(file => file.text()) == ["Ana\nDev knows Eve\n"]
}

test "the editor names who would leave and who would be new, before Save" {
  set_time_limit(120s)
  tab = open_with("Ana knows Ben\nCleo knows Dev\nEve")
  for (button, guests) in [
    ("Cancel", "Ana | Ben | Cleo | Dev | Eve"),
    ("Save", "Ana | Ben | Eve | Finn"),
  ] {
    rewrite_in_editor(tab, "Ana knows Ben\nEve knows Finn")
    expect text_of(tab, ".leaving") == "2 guests would leave: Cleo and Dev."
    expect text_of(tab, ".arriving") == "1 guest would be new: Finn."
    tab.click(button)
    expect text_of(tab, ".guest") == guests
  }
}

fn named_in(tab: BrowserTab, selector: Str) -> List<Text> {
  names = text_of(tab, selector).cut(':').1 else return []
  names.replace(" and ", ",").replace(".", "").split(',').list().map(name => Text(name.trim()))
}

type OtherTab = idle | heard | missed

test "Save removes and invites just those whom the editor named, whatever another tab has done" {
  set_time_limit(300s)
  other_tab = each(OtherTab.all)
  var ours = two_pats()
  _ = ours.invite("Eve!")
  untouched = write_party(ours)
  tab = open_on(Party())
  for text in [untouched, "{untouched}\n", "ana knows PAT O‘NEIL\nBen, Finn", "\n"] {
    save_list(tab, ours)
    rewrite_in_editor(tab, text)
    if other_tab != :idle {
      theirs = read_addition("Gia knows Finn", ours)
      save_list(tab, theirs, is_heard: other_tab == :heard)
    }

    before = stored_party(tab).names()
    if other_tab == :missed {
      // The first press only brings the tab up to date.
      tab.click("Save")
      expect stored_party(tab).names() == before
      if tab.count(css(".editor")) == 0 { continue }
    }

    (leaving, arriving) = (named_in(tab, ".leaving"), named_in(tab, ".arriving"))
    tab.click("Save")
    after = stored_party(tab).names()
    expect before.filter(name => not after.has(name)) == leaving
    expect after.filter(name => not before.has(name)) == arriving
  }
}

test "the editor names hundreds of guests, and Save stays in the window, even on a phone" {
  set_time_limit(120s)
  leaving = List.filled_by(120, number => "Old Guest {number.zero_pad(3)}")
  arriving = List.filled_by(300, number => "New Guest {number.zero_pad(3)}")
  tab = open_on(read_party(leaving.join("\n")))
  rewrite_in_editor(tab, arriving.join("\n"))
  expect named_in(tab, ".leaving") == leaving and named_in(tab, ".arriving") == arriving
  for (width, height) in [(1280, 720), (360, 640), (740, 360)] {
    tab.resize(width, height)
    editor = tab.bounding_box(css(".editor"))
    expect editor.y >= 0.0 and editor.y + editor.height <= F64(height)
    for target in [css(".leaving"), css(".arriving"), "Save"] {
      box = tab.bounding_box(target)
      expect box.y >= editor.y and box.y + box.height <= editor.y + editor.height
    }
  }

  // The keyboard has to reach the names to scroll them.
  tab.press_in("Cancel", "shift+tab")
  expect tab.is_focused(css(".arriving"))
}

test "a guest who's spelled another way in the text neither leaves nor changes their name" {
  set_time_limit(120s)
  tab = open_with("Ana knows Pat O'Neil")
  rewrite_in_editor(tab, "pat o’neil knows ANA and Ben")
  expect text_of(tab, ".changes p") == "1 guest would be new: Ben."
  tab.click("Save")
  expect text_of(tab, ".guest") == "Ana | Ben | Pat O'Neil"
  expect text_of(tab, ".tally") == "3 guests, 2 friendships"
}

test "two saved Pats are merged by changed text, but not by untouched text" {
  set_time_limit(120s)
  tab = open_on(two_pats())
  for button in ["List", "Edit as text", "Save"] { tab.click(button) }
  expect text_of(tab, ".tally") == "4 guests, 2 friendships"
  rewrite_in_editor(tab, "{write_party(two_pats())}Cleo")
  expect text_of(tab, ".leaving") == "1 guest would leave: Pat O’Neil."
  tab.click("Save")
  expect text_of(tab, ".guest") == "Ana | Ben | Cleo | Pat O'Neil"
  expect text_of(tab, ".guest.indispensable") == "Pat O'Neil"
}

test "a long text is read when the typing pauses, and can't be saved before that" {
  set_time_limit(120s)
  tab = open_with("Ana knows Ben")
  rewrite_in_editor(tab, "Ana knows Cleo\n".repeat(600))
  expect tab.is_disabled("Save")
  wait(1s)
  expect named_in(tab, ".leaving") == ["Ben"] and named_in(tab, ".arriving") == ["Cleo"]
  tab.click("Save")
  expect text_of(tab, ".guest") == "Ana | Cleo"
}

test "Save doesn't drop a list that an earlier version started behind the editor" {
  set_time_limit(120s)
  tab = open_on(read_party("Ana"))
  rewrite_in_editor(tab, "Ana knows Ben")
  save_unheard(tab, read_party("Ana, Cleo"), area: :local)
  tab.click("Save")
  expect text_of(tab, ".leaving") == "1 guest would leave: Cleo."
}

test "a plus-one can be added as text, and keeps their name when their guest's changes" {
  set_time_limit(120s)
  tab = open_with("Ana comes with a guest\nBen comes with a plus-one")
  add_in_editor(tab, "Cleo comes with a guest")
  expect text_of(tab, ".changes p") == "2 guests would be new: Cleo and Cleo’s guest."
  tab.click("Save")
  expect text_of(tab, ".tally") == "6 guests, 3 friendships"

  for button in ["Tables", member("Ben")] { tab.click(button) }
  rename_to(tab, "Bo")
  expect text_of(tab, "#guest-card h2") == "Bo" and text_of(tab, ".ties span") == "Ben’s guest"
  tab.click("Remove from the list")
  expect stored_party(tab).names() == ["Ana", "Ana’s guest", "Ben’s guest", "Cleo", "Cleo’s guest"]
}

test "a plus-one is named as the list spells their guest, and not as the edited text does" {
  set_time_limit(120s)
  tab = open_with("Pat O'Neil")
  rewrite_in_editor(tab, "pat o’neil comes with a guest")
  expect text_of(tab, ".changes p") == "1 guest would be new: Pat O'Neil’s guest."
  tab.click("Save")
  expect stored_party(tab).names() == ["Pat O'Neil", "Pat O'Neil’s guest"]
}

test "a saved guest who's called “a plus one” stays as they are, through Edit as text too" {
  set_time_limit(120s)
  pairs = `[{"first":"Ana","second":"a plus one"},{"first":"Ben","second":"a plus one"}]`
  tab = open_on(Party())
  saved = `{"guests":["Ana","a plus one","Ben"],"friendships":PAIRS,"ties":PAIRS}`
  save_json(tab, saved.replace("PAIRS", pairs))
  expect text_of(tab, ".tally") == "3 guests, 2 friendships"
  add_in_editor(tab, "Cleo")
  expect text_of(tab, ".changes p") == "1 guest would be new: Cleo."
  for button in ["Save", css("#circles .name-tag", text: "a plus one")] { tab.click(button) }
  expect text_of(tab, ".ties span") == "Ana | Ben"
}

test "the browser asks before it drops edited text" {
  set_time_limit(120s)
  is_edited = each(true, false)
  tab = open_with("Ana")
  open_editor(tab)
  if is_edited { tab.type("Sentences", "Ana knows Ben") }
  expect asks_before_reload(tab) == is_edited
}

test "saving untouched text keeps the saved names that a sentence would shorten" {
  set_time_limit(120s)
  tab = open_with_saved_friends("Ana already", "Ben!")
  open_editor(tab)
  tab.click("Save")
  expect tab.count(css(".editor")) == 0
  expect text_of(tab, ".guest") == "Ana | Ana already | Ben!"
}
