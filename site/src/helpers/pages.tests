// Steps and questions that the page tests share.
import test_tabs { BrowserTab, css, open_blank_tab, open_tab, wait }
import ../party { Party }
import ../point { Point }
import ./parties { two_groups }
import ./stored { save_json, save_list }

// Opens the page, and waits for the guests to reach their places.
pub fn open_still() -> BrowserTab {
  tab = open_tab("/")
  tab.set_frame_rate(4)
  wait(2s)
  tab
}

// A test can't write to :unsent before the page has loaded, so this leaves the list where an
// earlier version would have.
pub fn open_on(list: Party) -> BrowserTab {
  tab = open_blank_tab()
  save_list(tab, list, area: :local)
  tab.visit("/")
  tab
}

pub fn dot(name: Str) -> Text { css(".guest[data-name='{name}'] .dot") }

pub fn rest_on(tab: BrowserTab, name: Str) {
  tab.hover(dot(name))
  wait(400ms)
}

// Where a guest is drawn, as "x y".
pub fn place_of(tab: BrowserTab, name: Str) -> Text {
  transform = tab.attribute(css(".guest[data-name='{name}']"), "transform") else never
  transform.cut(')').0.replace("translate(", "")
}

pub fn point_of(tab: BrowserTab, name: Str) -> Point {
  [x, y] = place_of(tab, name).words().list().filter_map(word => word.to_float()) else never
  Point { x, y }
}

pub fn chain_shown(tab: BrowserTab) -> Text { tab.texts(css(".chain .name-tag")).join(" ") }

pub fn text_of(tab: BrowserTab, selector: Str) -> Text { tab.texts(css(selector)).join(" | ") }

pub fn enter(tab: BrowserTab, sentences: Str) {
  tab.type("Who knows whom?", sentences)
  tab.press_in("Who knows whom?", "enter")
}

pub fn open_with(sentences: Str) -> BrowserTab {
  tab = open_still()
  tab.click("Start your own")
  enter(tab, sentences)
  wait(2s)
  tab
}

pub fn pick_pair(tab: BrowserTab, from: Str, to: Str) {
  tab.type("First guest", from)
  tab.type("Second guest", to)
}

pub fn asks_before_reload(tab: BrowserTab) -> Bool {
  tab.reload()
  tab.browser_messages() == ["Leave site?"]
}

// By the guest's name in the panel, which shows while no card is open.
pub fn open_card(tab: BrowserTab, name: Str) { tab.click(css("#circles .name-tag", text: name)) }

// On the card that's open.
pub fn rename_to(tab: BrowserTab, name: Str) {
  tab.type("Name", name)
  tab.click("Rename")
}

pub fn open_editor(tab: BrowserTab) {
  for button in ["List", "Edit as text"] { tab.click(button) }
}

// This and `add_in_editor` leave it to the test to press Save.
pub fn rewrite_in_editor(tab: BrowserTab, text: Str) {
  open_editor(tab)
  tab.press_in("Sentences", "ctrl+a")
  tab.paste("Sentences", text)
}

pub fn add_in_editor(tab: BrowserTab, lines: Str) {
  open_editor(tab)
  tab.type("Sentences", "{tab.value("Sentences")}{lines}")
}

// A guest's name in Tables. A click on it opens their card.
pub fn member(name: Str) -> Text { css(".member", text: name) }

// In the dialog that moves a household.
pub fn table_button(number: Int) -> Text { css(".destinations button", showing: "Table {number}") }

// Opens Tables on a new list, with this many tables of this size.
pub fn open_tables(sentences: Str, tables: Size, seats: Size) -> BrowserTab {
  tab = open_with(sentences)
  tab.click("Tables")
  while tab.count(css(".table-card")) < tables { tab.click("Add a table") }
  tab.type("Seats at all tables", "{seats} seats")
  tab
}

// The guests at each table, in order.
pub fn tables_shown(tab: BrowserTab) -> List<Text> {
  List.filled_by(tab.count(css(".table-card")), position => {
    tab.texts(css(".table-card:nth-child({position + 1}) .member")).sorted().join(" ")
  })
}

pub fn waiting_shown(tab: BrowserTab) -> Text { tab.texts(css("#waiting .member")).join(" ") }

// Guests seated, households stranded, and friendships within tables.
pub fn totals_shown(tab: BrowserTab) -> Text { tab.texts(css(".totals strong")).join(", ") }

// The two groups, seated at two tables of 5.
pub fn open_seated() -> BrowserTab {
  tab = open_tables(two_groups, 2, 5)
  tab.click("Seat everyone")
  tab
}

// No sentence gives such names now, but a saved list may have them.
pub fn open_with_saved_friends(first: Str, second: Str) -> BrowserTab {
  tab = open_still()
  template =
    `{"guests":["Ana","FIRST","SECOND"],"friendships":[{"first":"FIRST","second":"SECOND"}]}`
  save_json(tab, template.replace("FIRST", first).replace("SECOND", second))
  tab.reload()
  wait(2s)
  tab
}
