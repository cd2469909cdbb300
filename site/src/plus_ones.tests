import test_tabs
import unicode
import ./helpers/lines { pick, tidied }
import ./helpers/pages { enter, member, open_editor, open_tables, rename_to, table_button, text_of }
import ./helpers/seatings { shown }
import ./helpers/stored { stored_list }
import ./households { Households }
import ./models/seating { plain_households }
import ./party { key_of }
import ./reading { BadLine, read_addition, read_party, read_replacement }
import ./saved_list { SavedList }
import ./sentences { read_sentence }
import ./writing { write_party }

expect tidied("Ana comes with a guest.") == "Ana comes with Ana’s guest\n"
expect tidied("Ben and Ana already come with A PLUS-ONE!") == "Ana comes with Ben, Ben’s guest\n"
expect tidied("Ana comes with a guest and a plus-one") == "Ana comes with Ana’s guest\n"
expect tidied("Ana\nANA comes with a guest") == "Ana comes with Ana’s guest\n"
expect tidied("Ana comes with a guest star") == "a guest star comes with Ana\n"
expect tidied("Ana knows a guest\na plus-one") == "a guest knows Ana\na plus-one\n"
expect tidied("a guest comes with a guest") == "a guest comes with a guest’s guest\n"

test "five guests who word a plus-one in five ways get one each" {
  party = read_party("""
    Ana comes with a plus one
    Ben comes with guest
    Cleo comes with a +1
    Dev comes with Plus\u{2011}One
    Eve comes with Anna Guest
    """)
  expect party.guest_count() == 10 and party.friendship_count() == 5
  expect Households(party).members.map(members => members.join(", ")) == [
    "Ana, Ana’s guest",
    "Anna Guest, Eve",
    "Ben, Ben’s guest",
    "Cleo, Cleo’s guest",
    "Dev, Dev’s guest",
  ]
}

test "guests who are really called “a guest” or “a plus-one” keep their ties through the text" {
  text = "1, a guest, A Plus-One, Ana come with each other\n"
  expect tidied(text) == text and read_party(text).tie_count() == 6
}

test "a plus-one isn't given a name that would be refused if it were spelled out" {
  var older = Party()
  _ = older.invite("mai her")
  sentence = read_sentence("Mai Her comes with a guest")
  expect with_plus_one_named(sentence, older, Party()) fails Mistake.not_a_name("mai her’s guest")
}

// Each name for a plus-one, with and without "a", in three cases.
fn short_forms() -> List<Text> {
  names: List<Text> = ["Guest", "Plus-One", "Plus\u{2010}One", "Plus\u{2011}One", "Plus One", "+1"]
  (names + names.map(name => "a {name}")).flat_map(name => [
    name,
    unicode.lower(name),
    unicode.upper(name),
  ])
}

test "two guests never share a plus-one, however each words it" {
  for first in short_forms() {
    for second in short_forms() {
      expect tidied("Ana comes with {first}\nBen and Cleo come with {second}.")
        == "Ana comes with Ana’s guest\nBen comes with Ben’s guest, Cleo\n"
    }
  }
}

test "any other wording is a name" {
  for name in [
    "guests", "one guest", "the plus-one", "a a guest", "plusone", "plus 1", "+2", "a+1",
  ] {
    sentence = read_sentence("Ana comes with {name}")
    expect with_plus_one_named(sentence, Party(), Party()).names == ["Ana", name]
  }
}

test "a guest who's really called what a plus-one is keeps their ties through the text" {
  for name in short_forms() {
    party = read_party("1, {name} come with each other\n{name}, Ana, Zed come with each other")
    expect party.partners_of(name) == ["1", "Ana", "Zed"]
    expect read_replacement(write_party(party), party) == party
  }
}

// Some are one guest in two spellings, and some look like a plus-one.
const bringers: List<Text> = [
  "Ana", "ANA", "Pat O'Neil", "pat o’neil", "Anna Both", "Ben?", "ana's guest", "a guest",
  "A Plus-One", "Anna Guest", "plus one", "+1",
]

type Side = List<u8> where 1 <= it.size <= 3
data Coming { subjects: Side, is_tie: Bool, others: Side }
type Comings = List<Coming> where it.size <= 5

test "“a guest” gives just the list that the plus-one's name would, added or edited as text" (
  listed: List<u8>,
  lines: Comings,
  is_editing: Bool,
) {
  names = listed.map(number => pick(bringers, number))
  var short = "", long = "", mentioned = copy names
  for line in lines {
    subjects = line.subjects.map(number => pick(bringers, number))
    others = line.others.map(number => pick(bringers, number))
    mentioned.extend(subjects)
    first = mentioned.first_where(name => key_of(name) == key_of(subjects[0])) else never
    full = others.map(name => match name {
      "a guest" | "A Plus-One" | "plus one" | "+1" if line.is_tie => "{first}’s guest"
      else => name
    })

    mentioned.extend(full)
    opening = "{subjects.join(" and ")} {if line.is_tie { "come with" } else { "know" }}"
    short.add("{opening} {others.join(", ")}\n")
    long.add("{opening} {full.join(", ")}\n")
  }

  list = read_party(names.join("\n"))
  party = if is_editing { read_replacement(short, list) } else { read_addition(short, list) }
  expect party == if is_editing { read_party(long) } else { read_addition(long, list) }
  expect read_party(write_party(party)) == party
}

// These bring someone, and those are their guests, as a list might spell them.
const inviters: List<Text> = ["Ana", "Ben", "Pat O'Neil"]
const their_guests: List<Text> = ["Ana’s guest", "ben's GUEST", "Pat O’Neil’s guest"]

type Person = Size where it < 7
type Inviter = Size where it < 3
type Ties = List<(Person, Person)> where it.size <= 4
type Asking = List<(Inviter, Person?)> where 1 <= it.size <= 3

test "a short form is refused just when it would take another household's plus-one" (
  ties: Ties,
  friends: (Person, Person),
  asking: Asking,
  is_editing: Bool,
) {
  people = inviters + their_guests + ["Zed"]
  var party = read_party("{people[friends.0]} knows {people[friends.1]}")
  for (a, b) in ties {
    party = read_addition("{people[a]} comes with {people[b]}", party)
  }

  households = plain_households(party)

  var short = "", long = "", refused_line: Size? = none
  for position, (who, also) in asking {
    opening = "{inviters[who]}{also.map(other => " and {people[other]}") else ""} come with"
    short.add("{opening.upper_ascii()} a guest\n")
    long.add("{opening.upper_ascii()} {their_guests[who]}\n")
    is_anothers =
      households.any(it => it.size > 1 and it.has(their_guests[who]) and not it.has(inviters[who]))
    if is_anothers and refused_line is none { refused_line = position + 1 }
  }

  spelled_out = entered(long, party, is_editing)
  if refused_line is some(number) {
    expect entered(short, party, is_editing) fails BadLine { number, .. }
  } else {
    var accepted = entered(short, party, is_editing)
    accepted.respell_as_in(spelled_out)
    expect accepted == spelled_out
  }
}

fn entered(text: Str, party: Party, is_editing: Bool) -> Party {
  if not is_editing { return SavedList(party).with_text(text).party() }
  read_replacement(text + write_party(party), party)
}

test "a short form is judged by the list from before its text, and not by that text's own ties" {
  party =
    SavedList(Party()).with_text("Ana K comes with Ana’s guest\nAna comes with a guest").party()
  expect party.guest_count() == 3 and party.friendship_count() == 2
  expect plain_households(party) == [["Ana", "Ana K", "Ana’s guest"]]
}

const rename_first =
  "Ana’s guest already comes with someone else. Rename Ana’s guest on their card first."

test "a second Ana doesn't get the first one's guest, in the form or the editor" with test_tabs {
  set_time_limit(120s)
  tab = open_tables("Ana comes with a guest", 2, 4)
  for button in ["Move Ana and Ana’s guest", table_button(1)] { tab.click(button) }

  tab.click(member("Ana"))
  rename_to(tab, "Ana K")
  enter(tab, "Ana")
  for button in ["Move Ana", table_button(2)] { tab.click(button) }
  enter(tab, "Ana comes with a guest")
  expect shown(stored_list(tab)) == "Ana K* Ana’s guest* | Ana*"
  expect text_of(tab, ".refused") == rename_first
    and tab.value("Who knows whom?") == "Ana comes with a guest"

  open_editor(tab)
  text = "Jo\nAna comes with a guest\n{tab.value("Sentences")}"
  tab.type("Sentences", text)
  tab.click("Save")
  expect text_of(tab, ".editor .alert") == "Line 2, “Ana comes with a guest”: {rename_first}"
  expect tab.value("Sentences") == text and text_of(tab, ".tally") == "3 guests, 1 friendship"
  tab.click("Cancel")

  tab.click(member("Ana’s guest"))
  rename_to(tab, "Max")
  tab.click("Add")
  expect shown(stored_list(tab)) == "Ana K* Max* | Ana* Ana’s guest*"
}
