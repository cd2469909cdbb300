import unicode
import ./card_names { read_name }
import ./helpers/lines { Lines, pick }
import ./writing { write_party }

expect read_party("Ana\n\nBen knows") fails BadLine { number: 3, .. }

test "the list gets just the guests and friendships that were meant" (lines: Lines) {
  var meant = Party()
  for line in lines {
    names = line.names()
    for position, name in names {
      _ = meant.invite(name)
      match line.form {
        :invitation => {}
        :knows => meant.befriend(names[0], name)
        :know_each_other => for earlier in names[..position] { meant.befriend(earlier, name) }
        :comes_with => for earlier in names[..position] {
          meant.befriend(earlier, name)
          meant.tie(earlier, name)
        }
      }
    }
  }

  expect read_party(lines.map(line => line.worded(line.names())).join("\n")) == meant
  expect read_party(write_party(meant)) == meant
}

// These are all different people, though some differ only by an accent or by having an apostrophe.
const near_namesakes: List<Text> = [
  "Pat O'Neil", "Pat ONeil", "Ra'is", "Ka'ahu D'Arcy", "'Iolani", "Zoe", "Zoë",
]

type Casing = as_it_is | lower | upper
data Mention { person: u8, casing: Casing, apostrophes: [u8; 2] }

fn Mention.who(self) -> Size { @person % near_namesakes.size }

fn Mention.spelled(self) -> Text {
  var name = ""
  for position, part in near_namesakes[@who()].split('\'').list() {
    if position > 0 {
      name.add(pick(["'", "’", "‘", "ʼ"], @apostrophes[position - 1]))
    }

    name.add(part)
  }

  match @casing {
    :as_it_is => name
    :lower => unicode.lower(name)
    :upper => unicode.upper(name)
  }
}

test "each person is one guest, spelled as they first were, however they're typed" (
  pairs: List<(Mention, Mention)>,
  renamed: Mention,
) {
  var party = read_party("Ana"), first_spelling = Map<Size, Text>()
  for (a, b) in pairs {
    party = read_addition("{a.spelled()} knows {b.spelled()}", party)
    first = copy first_spelling.get_or_insert(a.who(), a.spelled())
    second = copy first_spelling.get_or_insert(b.who(), b.spelled())
    expect party.are_friends(first, second) == (a.who() != b.who())
  }

  typed = read_name(renamed.spelled()) else panic("{renamed.spelled()} is refused")
  expect party.rename("Ana", typed) == first_spelling.get_or_insert(renamed.who(), typed)
  expect party.names().sorted() == first_spelling.values().sorted()
}

test "a name that's welcome with one apostrophe is welcome with any" {
  apostrophe = each("'", "’", "‘", "ʼ")
  for name in near_namesakes.map(name => name.replace("'", apostrophe)) {
    expect read_name(name) == name
  }
}

type Mentions = List<(Mention, Mention)>

fn as_sentences(pairs: Mentions) -> Text {
  pairs.map(((a, b)) => "{a.spelled()} knows {b.spelled()}").join("\n")
}

test "edited text keeps the list's spellings, and just its own guests and friendships" (
  before: Mentions,
  after: Mentions,
) {
  var edited = read_party(as_sentences(after))
  edited.respell_as_in(read_party(as_sentences(before)))

  mentions = (before + after).flat_map(((a, b)) => [a, b])
  var meant = Party()
  for (a, b) in after {
    first = meant.invite(mentions.first_where(it => it.who() == a.who())?.spelled() else never)
    second = meant.invite(mentions.first_where(it => it.who() == b.who())?.spelled() else never)
    meant.befriend(first, second)
  }

  expect edited == meant
}
