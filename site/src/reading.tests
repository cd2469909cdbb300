import json
import unicode
import ./card_names { read_name }
import ./households { Households }
import ./party { key_of }
import ./writing { write_party }

fn tidied(text: Str) -> Text { write_party(read_party(text)) }

expect tidied("Ana knows Ben, Cleo, and Aunt  Dee.") == "Ana knows Aunt Dee, Ben, Cleo\n"
expect tidied("Ana & Ben both know Cleo") == "Ana knows Cleo\nBen knows Cleo\n"
expect tidied("Ana, Ben and Cleo all know each other.") == "Ana knows Ben, Cleo\nBen knows Cleo\n"
expect tidied("Ana, Ben\tCleo\r\n\r\nDev knows nobody") == "Ana\nBen\nCleo\nDev\n"
expect tidied("Ana KNOWS Sandy Knowles\nsandy knowles knows ana") == "Ana knows Sandy Knowles\n"
expect tidied("Ana knows Ana") == "Ana\n"
expect tidied("Ana and Ben both already know Cleo") == "Ana knows Cleo\nBen knows Cleo\n"
expect tidied("Ana and Ana!") == "Ana\n"
expect tidied("Zoë! already knows Ben") == "Ben knows Zoë\n"

expect read_sentence(" , ") fails Mistake.no_name
expect read_sentence("knows Ben") fails Mistake.no_subject
expect read_sentence("already knows Ben") fails Mistake.no_subject
expect read_sentence("Ana knows") fails Mistake.no_friend
expect read_sentence("Ana know each other") fails Mistake.too_few
expect read_sentence("Ana knows Ben. Ben knows Cleo.") fails Mistake.two_verbs
expect read_sentence("Ana knows everyone") fails Mistake.vague
expect read_sentence("Ana knows no-one") fails Mistake.vague
expect read_sentence("Ana knows nobody else") fails Mistake.vague
expect read_sentence("Ana knows Ben (not Cleo, Dev and Eve)") fails Mistake.negative
expect read_sentence("Ana doesn’t know Ben") fails Mistake.negative
expect read_sentence("Ana knows Ben and each other") fails Mistake.not_a_name("each other")
expect read_sentence("each other Ana knows Ana") fails Mistake.not_a_name("each other Ana")
expect read_sentence("Ana knows Ben already") fails Mistake.not_a_name("Ben already")
expect read_sentence("already, Ana") fails Mistake.not_a_name("already")
expect read_sentence("Ana already already knows Ben") fails Mistake.not_a_name("Ana already")
expect read_party("Ana\n\nBen knows") fails BadLine { number: 3, .. }

expect tidied("Cleo comes with Ben and Ana") == "Ana comes with Ben, Cleo\n"
expect tidied("Ana and Ben both already COME WITH Cleo!") == "Ana comes with Ben, Cleo\n"
expect tidied("Ana and Ben come with each other") == "Ana comes with Ben\n"
expect tidied("Ana comes with nobody") == "Ana\n"
expect tidied("Ben With comes with Anna Comes") == "Anna Comes comes with Ben With\n"

expect tidied("Ana knows Ben and Cleo\nAna comes with Ben")
  == "Ana comes with Ben\nAna knows Cleo\n"

expect tidied("Ana comes with Ben\nAna comes with Cleo")
  == "Ana comes with Ben\nAna comes with Cleo\n"

expect read_sentence("comes with Ben") fails Mistake.no_companion
expect read_sentence("Ana and Ben come with.") fails Mistake.no_companion
expect read_sentence("Ana comes with everyone") fails Mistake.vague
expect read_sentence("Ana doesn't come with Ben") fails Mistake.negative
expect read_sentence("Ana knows Ben and comes with Cleo") fails Mistake.two_verbs
expect read_sentence("Ana comes with Ben, Cleo comes with Dev") fails Mistake.two_verbs
expect read_sentence("Ana comes with her son") fails Mistake.not_a_name("her son")
expect read_sentence("Ana knows Ben with Cleo") fails Mistake.not_a_name("Ben with Cleo")
expect read_name("Ana comes with Ben") is none

expect tidied("Ana comes with a guest.") == "Ana comes with Ana’s guest\n"
expect tidied("Ben and Ana already come with A PLUS-ONE!") == "Ana comes with Ben, Ben’s guest\n"
expect tidied("Ana comes with a guest and a plus-one") == "Ana comes with Ana’s guest\n"
expect tidied("Ana\nANA comes with a guest") == "Ana comes with Ana’s guest\n"
expect tidied("Ana comes with a guest star") == "a guest star comes with Ana\n"
expect tidied("Ana knows a guest\na plus-one") == "a guest knows Ana\na plus-one\n"
expect tidied("a guest comes with a guest") == "a guest comes with a guest’s guest\n"
expect read_name("a guest") == "a guest"

test "five guests who word a plus-one in five ways get one each" {
  party = read_party("""
    Ana comes with a plus one
    Ben comes with guest
    Cleo comes with a +1
    Dev comes with Plus\u{2011}One
    Eve comes with Anna Guest
    """)
  expect party.guest_count() == 10 and party.friendship_count() == 5
  expect Households(party).members.map(members => members.join(", ")) == [
    "Ana, Ana’s guest",
    "Anna Guest, Eve",
    "Ben, Ben’s guest",
    "Cleo, Cleo’s guest",
    "Dev, Dev’s guest",
  ]
}

test "guests who are really called “a guest” or “a plus-one” keep their ties through the text" {
  text = "1, a guest, A Plus-One, Ana come with each other\n"
  expect tidied(text) == text and read_party(text).tie_count() == 6
}

test "a plus-one isn't given a name that would be refused if it were spelled out" {
  var older = Party()
  _ = older.invite("mai her")
  expect read_line("Mai Her comes with a guest", older, Party()) fails Mistake.not_a_name(
    "mai her’s guest"
  )
}

test "no way of saying no makes a friendship" {
  negation = each("does not", "do NOT", "doesn't", "doesn’t", "don't", "Don’t")
  expect read_sentence("Ana {negation} know Ben") fails Mistake.negative
}

test "“don't” and “friend's” are refused with any apostrophe, and Ra'is with none" {
  var party = Party()
  for apostrophe in ["'", "’", "‘", "ʼ"] {
    for line in ["Ana and Eve don{apostrophe}t know Ben", "Ana doesn{apostrophe}t know Ben"] {
      expect read_party(line) fails BadLine { mistake: :negative, .. }
    }

    wife = "friend{apostrophe}s wife"
    expect read_party("Ana knows {wife}") fails BadLine { mistake: :not_a_name(wife), .. }
    party = read_addition("Ana knows Ra{apostrophe}is", party)
  }

  expect party.guest_count() == 2 and party.friendship_count() == 1
}

test "every separator parts two names" {
  separator = each(",", ";", "\t", " and ", " AND ", " & ", " + ", " and also ")
  expect tidied("Ana{separator}Ben") == "Ana\nBen\n"
}

test "a word for nobody, everybody or each other is never a guest" {
  for nobody in ["nobody", "No one"] { expect tidied("Ana knows {nobody}") == "Ana\n" }
  for everybody in ["everyone", "Everybody"] {
    expect read_sentence("Ana knows {everybody}") fails Mistake.vague
  }

  for each_other in ["each other", "eachother", "One Another"] {
    expect tidied("Ana and Ben know {each_other}") == "Ana knows Ben\n"
  }
}

// README.md warns of these.
expect tidied("Yılmaz, YILMAZ") == "YILMAZ\nYılmaz\n"
expect read_party("İpek, ipek").guest_count() == 2
expect tidied("Mr and Mrs Smith\nMr and Mrs Jones") == "Mr\nMrs Jones\nMrs Smith\n"
expect tidied("1. Ana\n2.\tAna\n• Ana") == "1. Ana\n2\nAna\n• Ana\n"

expect read_name(" Dr. Ana  Ruiz ") == "Dr. Ana Ruiz"
expect read_name("Ana \u{feff} .") == "Ana"
expect read_name("Ana and Ben") is none

test "what can't be seen in pasted text makes no second guest, and refuses no line" {
  expect tidied("Ana knows Ben\n\u{200e}Ben knows Cleo\n\u{200b}")
    == "Ana knows Ben\nBen knows Cleo\n"
  expect tidied("Ana and Ben know each other\t") == "Ana knows Ben\n"
}

test "Anna Both isn't taken for Anna" {
  expect tidied("Anna knows Cleo\nAnna Both knows Ben") == "Anna knows Cleo\nAnna Both knows Ben\n"
  expect read_name("Anna Both") == "Anna Both"
  for text in [
    "Both Ana and Ben know Cleo",
    "Ana, Also Ben know Cleo",
    "Ana AND Ben BOTH know Cleo",
  ] {
    expect tidied(text) == "Ana knows Cleo\nBen knows Cleo\n"
  }
}

// These make awkward names as well as sound sentences.
const pieces: List<Text> = [
  "Ana",
  "ana",
  "Ben",
  "Zoë",
  "Jr.",
  ".",
  ",",
  "and",
  "and.",
  "knows",
  "knows",
  "each",
  "other",
  "no",
  "one",
  "\u{a0}",
  "\u{feff}",
  "already",
  "Already",
  "!",
  "Zoë!",
  "Both",
  "comes with",
  "Comes",
  "With",
  "a guest",
  "A Plus-One",
  "guest",
  "+1",
]

test "whatever was entered reads back the same once it's written" (lines: List<List<u8>>) {
  var party = Party()
  for line in lines {
    text = line.map(n => pieces[n % pieces.size]).join(" ")
    sentence = read_line(text, Party(), Party()) catch _ { continue }
    add_sentence(edit party, sentence)
  }

  expect read_party(write_party(party)) == party
}

// These are run together without spaces, so that odd characters end up inside words.
const scraps: List<Text> = [
  "Ana", "ANA", "e\u{301}", "é", "and", "knows", "not", "no", "one", "already", ".", "!", "&", "'",
  " ", "\n", "\r", "\u{b}", "\u{85}", "\u{200b}", "\u{2028}", "\u{feff}", "\u{0}", "\"", "\\",
]

type Scraps = List<u8> where it.size <= 5

test "any name that renaming accepts survives Edit as text, and saving" (names: List<Scraps>) {
  var party = read_party("Ana knows Ben\nBen knows Cleo\nDev\nAna comes with Eve")
  for turn, numbers in names {
    name = read_name(numbers.map(number => pick(scraps, number)).join("")) else continue
    guest = party.names()[turn % party.guest_count()]
    _ = party.rename(guest, name)
    expect read_party(write_party(party)) == party
    expect json.try_decode<Party>(json.encode(party)) == party
  }
}

// The tests below begin with who a host means, and word it in the ways that hosts do.
const real_names: List<Text> = [
  "Ana",
  "ben",
  "Mai Her",
  "Anna Friend",
  "Tom Already",
  "chris wells",
  "Jan van der Berg",
  "Anaïs",
  "Ra’is O'Neil",
  "Simone Another",
  "Bruno One",
  "Don Knott",
]

const strays: List<Text> = [
  "each other", "Each Other", "one another", "ONE ANOTHER", "already", "is", "are", "was", "were",
  "knew", "met", "friend", "friends", "from", "with", "too", "well", "never", "doesnt", "dont",
  "his", "her", "their",
]

fn pick(choices: [Text], number: u8) -> Text { choices[number % choices.size] }

type Form = invitation | knows | know_each_other | comes_with

type Guests = List<u8> where 2 <= it.size <= 5
data Meant { form: Form, guests: Guests, says_already: Bool, ending: u8 }
type Lines = List<Meant> where it.size <= 6

fn Meant.names(self) -> List<Text> { @guests.map(number => pick(real_names, number)) }

fn Meant.worded(self, names: [Text]) -> Text {
  already = if @says_already { "already " } else { "" }
  others = names[1..].join(", ")
  sentence = match @form {
    :invitation => "{names[0]} and {others}"
    :knows => "{names[0]} {already}knows {others}"
    :know_each_other => "{names[0]} and {others} {already}know each other"
    :comes_with => "{names[0]} {already}comes with {others}"
  }

  sentence + pick(["", ".", "!", " !!"], @ending)
}

test "the list gets just the guests and friendships that were meant" (lines: Lines) {
  var meant = Party()
  for line in lines {
    names = line.names()
    for position, name in names {
      _ = meant.invite(name)
      match line.form {
        :invitation => {}
        :knows => meant.befriend(names[0], name)
        :know_each_other => for earlier in names[..position] { meant.befriend(earlier, name) }
        :comes_with => for earlier in names[..position] {
          meant.befriend(earlier, name)
          meant.tie(earlier, name)
        }
      }
    }
  }

  expect read_party(lines.map(line => line.worded(line.names())).join("\n")) == meant
  expect read_party(write_party(meant)) == meant
}

const invisibles: List<Text> = [
  "\u{ad}", "\u{61c}", "\u{200b}", "\u{200e}", "\u{200f}", "\u{202a}", "\u{202c}", "\u{202e}",
  "\u{2060}", "\u{2068}", "\u{2069}", "\u{feff}",
]

test "two texts that look the same give the same list" (lines: Lines, hidden: List<(u8, u8)>) {
  plain = lines.map(line => line.worded(line.names())).join("\n\n")
  var pasted = ""
  for (position, char) in unicode.char_indices(plain) {
    for (place, mark) in hidden {
      if place % plain.size == position { pasted.add(pick(invisibles, mark)) }
    }

    if char == '\n' { pasted.add("\t ") }
    pasted.push_char(char)
  }

  expect read_party(pasted) == read_party(plain)
}

test "with a capital, any word that's refused or passed over can be a surname" (
  line: Meant,
  place: u8,
) {
  for word in strays.filter(stray => not stray.has(' ')) + ["all", "both", "also"] {
    var names = line.names()
    names[place % names.size] = "Ana {word[..1].upper_ascii()}{word[1..]}"
    expect read_sentence(line.worded(names)).names == names
  }
}

fn phrases_with(stray: Str, name: Str) -> List<Text> {
  [
    "{stray} {name}",
    "{name} {stray} work",
    "{name} ({stray} work)",
    "{name}—{stray}?",
    "{name} '{stray}'",
    "{name} {stray}’s wife",
    "“{stray}”",
  ]
}

test "a stray word in any name refuses the text" (
  sound: Meant,
  line: Meant,
  place: u8,
  setting: u8,
) {
  first_line = sound.worded(sound.names())
  for stray in strays {
    var names = line.names()
    position = place % names.size
    phrase = pick(phrases_with(stray, names[position]), setting)
    names[position] = phrase
    text = line.worded(names)
    expect read_party("{first_line}\n{text}") fails BadLine {
      number: 2,
      text,
      mistake: :not_a_name(phrase),
    }
  }
}

test "a word for no, nobody or everybody refuses its line, in any name" (
  line: Meant,
  place: u8,
  setting: u8,
) {
  settings: List<Text> = ["WORD else", "Ben (WORD Cleo)", "*WORD*", "almost WORD?"]
  vague: List<Text> = ["nobody", "no one", "No-one", "everyone", "EVERYBODY"]
  for word in vague + ["not", "NOT", "don't", "doesn’t"] {
    var names = line.names()
    names[place % names.size] = pick(settings, setting).replace("WORD", word)
    mistake: Mistake = if vague.has(word) { :vague } else { :negative }
    text = line.worded(names)
    expect read_party(text) fails BadLine { number: 1, text, mistake }
  }
}

// These are all different people, though some differ only by an accent or by having an apostrophe.
const near_namesakes: List<Text> = [
  "Pat O'Neil", "Pat ONeil", "Ra'is", "Ka'ahu D'Arcy", "'Iolani", "Zoe", "Zoë",
]

type Casing = as_it_is | lower | upper
data Mention { person: u8, casing: Casing, apostrophes: [u8; 2] }

fn Mention.who(self) -> Size { @person % near_namesakes.size }

fn Mention.spelled(self) -> Text {
  var name = ""
  for position, part in near_namesakes[@who()].split('\'').list() {
    if position > 0 {
      name.add(pick(["'", "’", "‘", "ʼ"], @apostrophes[position - 1]))
    }

    name.add(part)
  }

  match @casing {
    :as_it_is => name
    :lower => unicode.lower(name)
    :upper => unicode.upper(name)
  }
}

test "each person is one guest, spelled as they first were, however they're typed" (
  pairs: List<(Mention, Mention)>,
  renamed: Mention,
) {
  var party = read_party("Ana"), first_spelling = Map<Size, Text>()
  for (a, b) in pairs {
    party = read_addition("{a.spelled()} knows {b.spelled()}", party)
    first = copy first_spelling.get_or_insert(a.who(), a.spelled())
    second = copy first_spelling.get_or_insert(b.who(), b.spelled())
    expect party.are_friends(first, second) == (a.who() != b.who())
  }

  typed = read_name(renamed.spelled()) else panic("{renamed.spelled()} is refused")
  expect party.rename("Ana", typed) == first_spelling.get_or_insert(renamed.who(), typed)
  expect party.names().sorted() == first_spelling.values().sorted()
}

test "a name that's welcome with one apostrophe is welcome with any" {
  apostrophe = each("'", "’", "‘", "ʼ")
  for name in near_namesakes.map(name => name.replace("'", apostrophe)) {
    expect read_name(name) == name
  }
}

// A line's refusal, or else the list that it gives, with all its apostrophes made plain.
fn outcome_of(line: Str, apostrophe: Str) -> Text {
  outcome = tidied(line.replace("'", apostrophe)) catch bad { bad.mistake.advice() }
  outcome.replace(apostrophe, "'").replace("’", "'")
}

test "which apostrophe is typed makes no difference to any word, wherever it stands" (
  line: Meant,
  place: u8,
  setting: u8,
) {
  settings: List<Text> = ["WORD", "Eve WORD", "'WORD'", "WORD's wife", "(WORD')", "Ra'WORD"]
  for word in strays + ["not", "don't", "DOESN'T", "nobody", "no one", "everyone", "knows"] {
    var names = line.names()
    names[place % names.size] = pick(settings, setting).replace("WORD", word)
    text = line.worded(names).replace("’", "'")
    for apostrophe in ["’", "‘", "ʼ"] {
      expect outcome_of(text, apostrophe) == outcome_of(text, "'")
    }
  }
}

type Mentions = List<(Mention, Mention)>

fn as_sentences(pairs: Mentions) -> Text {
  pairs.map(((a, b)) => "{a.spelled()} knows {b.spelled()}").join("\n")
}

test "edited text keeps the list's spellings, and just its own guests and friendships" (
  before: Mentions,
  after: Mentions,
) {
  var edited = read_party(as_sentences(after))
  edited.respell_as_in(read_party(as_sentences(before)))

  mentions = (before + after).flat_map(((a, b)) => [a, b])
  var meant = Party()
  for (a, b) in after {
    first = meant.invite(mentions.first_where(it => it.who() == a.who())?.spelled() else never)
    second = meant.invite(mentions.first_where(it => it.who() == b.who())?.spelled() else never)
    meant.befriend(first, second)
  }

  expect edited == meant
}

// Each name for a plus-one, with and without "a", in three cases.
fn short_forms() -> List<Text> {
  names: List<Text> = ["Guest", "Plus-One", "Plus\u{2010}One", "Plus\u{2011}One", "Plus One", "+1"]
  (names + names.map(name => "a {name}")).flat_map(name => [
    name,
    unicode.lower(name),
    unicode.upper(name),
  ])
}

test "two guests never share a plus-one, however each words it" {
  for first in short_forms() {
    for second in short_forms() {
      expect tidied("Ana comes with {first}\nBen and Cleo come with {second}.")
        == "Ana comes with Ana’s guest\nBen comes with Ben’s guest, Cleo\n"
    }
  }
}

test "any other wording is a name" {
  for name in [
    "guests", "one guest", "the plus-one", "a a guest", "plusone", "plus 1", "+2", "a+1",
  ] {
    expect read_line("Ana comes with {name}", Party(), Party()).names == ["Ana", name]
  }
}

test "a guest who's really called what a plus-one is keeps their ties through the text" {
  for name in short_forms() {
    party = read_party("1, {name} come with each other\n{name}, Ana, Zed come with each other")
    expect party.partners_of(name) == ["1", "Ana", "Zed"]
    expect read_replacement(write_party(party), party) == party
  }
}

// Some are one guest in two spellings, and some look like a plus-one.
const bringers: List<Text> = [
  "Ana", "ANA", "Pat O'Neil", "pat o’neil", "Anna Both", "Ben?", "ana's guest", "a guest",
  "A Plus-One", "Anna Guest", "plus one", "+1",
]

type Side = List<u8> where 1 <= it.size <= 3
data Coming { subjects: Side, is_tie: Bool, others: Side }
type Comings = List<Coming> where it.size <= 5

test "“a guest” gives just the list that the plus-one's name would, added or edited as text" (
  listed: List<u8>,
  lines: Comings,
  is_editing: Bool,
) {
  names = listed.map(number => pick(bringers, number))
  var short = "", long = "", mentioned = copy names
  for line in lines {
    subjects = line.subjects.map(number => pick(bringers, number))
    others = line.others.map(number => pick(bringers, number))
    mentioned.extend(subjects)
    first = mentioned.first_where(name => key_of(name) == key_of(subjects[0])) else never
    full = others.map(name => match name {
      "a guest" | "A Plus-One" | "plus one" | "+1" if line.is_tie => "{first}’s guest"
      else => name
    })

    mentioned.extend(full)
    opening = "{subjects.join(" and ")} {if line.is_tie { "come with" } else { "know" }}"
    short.add("{opening} {others.join(", ")}\n")
    long.add("{opening} {full.join(", ")}\n")
  }

  list = read_party(names.join("\n"))
  party = if is_editing { read_replacement(short, list) } else { read_addition(short, list) }
  expect party == if is_editing { read_party(long) } else { read_addition(long, list) }
  expect read_party(write_party(party)) == party
}
