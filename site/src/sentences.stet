// The three sentences in which the hosts say who knows whom:
//
//     Ana knows Ben and Cleo
//     Ana, Ben and Cleo know each other
//     Ana, Ben, Cleo
//
// The last one only invites them, so that pasting a plain guest list never invents a friendship.
import unicode
import ./party { Party, is_same_name }
import ./stray_words { bare_words, has_stray_words, unpunctuated }

part proofs/sentences

pub type Mistake =
  | no_name
  | no_subject
  | no_friend
  | too_few
  | two_verbs
  | vague
  | negative
  | not_a_name(Text)

pub fn Mistake.advice(self) -> Text {
  match self {
    :no_name => "Type a name, or a sentence such as “Ana knows Ben”."
    :no_subject => "Put a name before “knows”."
    :no_friend => "Say who it is that they know."
    :too_few => "It takes two or more to know each other."
    :two_verbs => "Use “knows” just once in each sentence."
    :vague => "Name each person, since only those you name are linked."
    :negative => "Only say who does know whom. Everyone else is a stranger."
    :not_a_name(phrase) =>
      "“{phrase}” doesn’t look like a name. Use just names, as in “Ana knows Ben and Cleo”."
  }
}

pub type Sentence { names: List<Text>, friendships: List<(Text, Text)> = [] }
  // Everyone whom it links is also invited.
  claim every pair in @friendships { @names.has(pair.0) and @names.has(pair.1) }

type Word = verb | separator | negation | part_of_name

table kind_of(word: Str) -> Word {
  "knows" or "know" => :verb
  "," or "and" or "&" or "+" or "all" or "both" or "also" => :separator
  "not" or "doesn't" or "doesn’t" or "don't" or "don’t" => :negation
  else              => :part_of_name
}

type Phrase = each_other | nobody | everybody | someone

table meaning_of(name: Str) -> Phrase {
  "each other" or "eachother" or "one another" => :each_other
  "nobody" or "no one"                         => :nobody
  "everybody" or "everyone"                    => :everybody
  else                                         => :someone
}

fn is_word(word: Str, kind: Word) -> Bool { kind_of(without_full_stop(word).lower_ascii()) == kind }

// "!" counts as one. No name keeps either, since any name may end a line once the list is written.
fn without_full_stop(text: Str) -> Str { text.trim_end_chars(ascii_set(".! ")) }

// These come along with pasted text, and mark its direction or where it may be broken. Joiners and
// variation selectors aren't among them, since they change how a name looks.
fn is_invisible_mark(char: Char) -> Bool {
  char is '\u{ad}' | '\u{61c}' | '\u{200b}' | '\u{200e}' | '\u{200f}' | '\u{feff}'
    or char is '\u{202a}'..='\u{202e}' | '\u{2060}'..='\u{2069}'
}

fn trimmed(line: Str) -> Str {
  unicode.trim_where(line, char => char.is_space() or is_invisible_mark(char))
}

fn words_of(line: Str) -> List<Text> {
  var spaced = ""
  for char in trimmed(line).chars {
    if char is ',' | ';' | '\t' {
      spaced.add(" , ")
    } else if not is_invisible_mark(char) {
      spaced.push_char(if char.is_space() { ' ' } else { char })
    }
  }

  spaced.words().list().map(word => Text(word))
}

fn is_vague(name: Str) -> Bool {
  words = bare_words(name.lower_ascii())
  pairs = List.filled_by(max(words.size - 1, 0), i => "{words[i]} {words[i + 1]}")
  (words + pairs).any(phrase => meaning_of(phrase) != :someone)
}

fn names_in(words: [Text]) -> List<Text> {
  var runs: List<List<Text>> = [[]]
  for word in words {
    is_surname = without_full_stop(word) is "All" | "Both" | "Also" and runs[runs.size - 1].size > 0
    if is_word(word, :separator) and not is_surname {
      runs.push([])
    } else {
      runs[runs.size - 1].push(word)
    }
  }

  names =
    runs.map(run => Text(without_full_stop(run.join(" ")))).filter(name => not name.is_empty())
  if names.first_where(name => has_stray_words(name)) is some(phrase) {
    fail Mistake.not_a_name(phrase)
  }

  if names.any(name => is_vague(name)) { fail Mistake.vague }
  names
}

pub fn read_sentence(line: Str) -> Sentence {
  // A plain guest list never invents a friendship.
  claim if succeeds and not result.friendships.is_empty() {
    any word in words_of(line) { is_word(word, :verb) }
  }

  words = words_of(line)
  if words.any(word => is_word(unpunctuated(word), :negation)) { fail Mistake.negative }
  if words.count(word => is_word(word, :verb)) > 1 { fail Mistake.two_verbs }
  verb = words.find_where(word => is_word(word, :verb)) else {
    names = names_in(words)
    if names.is_empty() { fail Mistake.no_name }
    return Sentence { names }
  }

  // With a capital, "Already" is the end of someone's name.
  subjects_end = if words[..verb].last() == "already" { verb - 1 } else { verb }
  subjects = names_in(words[..subjects_end])
  if subjects.is_empty() { fail Mistake.no_subject }
  rest = words[verb + 1..]
  match meaning_of(without_full_stop(rest.join(" ")).lower_ascii()) {
    :each_other => all_acquainted(subjects)
    :nobody => Sentence { names: subjects }
    else => acquainted_with(subjects, names_in(rest))
  }
}

fn all_acquainted(names: [Text]) -> Sentence {
  claim succeeds == (names.size >= 2)
  claim if succeeds {
    result.names == names and every later in 0..names.size {
      every earlier in 0..later { result.friendships.has((names[earlier], names[later])) }
    }
  }

  if names.size < 2 { fail Mistake.too_few }
  var friendships = List<(Text, Text)>()
  for position, name in names {
    invariant every i in 0..position {
      every j in i + 1..names.size { friendships.has((names[i], names[j])) }
    }

    friendships.append(names[position + 1..].map(other => (name, other)))
  }

  Sentence { names, friendships }
}

fn acquainted_with(subjects: [Text], friends: [Text]) -> Sentence {
  claim succeeds == (friends.size > 0)

  // "Ana knows Ben and Cleo" says nothing about whether Ben knows Cleo.
  claim if succeeds {
    result.names == subjects + friends and every a: Text, b: Text {
      result.friendships.has((a, b)) == (subjects.has(a) and friends.has(b))
    }
  }

  if friends.is_empty() { fail Mistake.no_friend }
  friendships = subjects.flat_map(subject => friends.map(friend => (subject, friend)))
  Sentence { names: subjects + friends, friendships }
}

// Gives none unless the text is one name that a sentence could hold.
pub fn read_name(text: Str) -> Text? {
  sentence = read_sentence(text) catch _ { return none }
  [name] = sentence.names else return none
  name
}

// What to tell someone whose text `read_name` has refused.
pub fn advice_on_name(text: Str) -> Text {
  _ = read_sentence(text) catch mistake {
    if mistake is :not_a_name(phrase) {
      return "“{phrase}” doesn’t look like a name. Type one like those in “Ana knows Ben”."
    }
  }

  "Type one name, with no comma, “and” or “knows” in it."
}

// The sentence says that these two know each other, though it may spell them another way.
spec fn Sentence.links(self, x: Text, y: Text) -> Bool {
  any pair in @friendships {
    (is_same_name(x, pair.0) and is_same_name(y, pair.1))
      or (is_same_name(x, pair.1) and is_same_name(y, pair.0))
  }
}

spec fn is_invited(party: Party, name: Text) -> Bool {
  any x: Text { party.has(x) and is_same_name(x, name) }
}

spec fn are_linked(party: Party, a: Text, b: Text) -> Bool {
  is_same_name(a, b) or any x: Text, y: Text {
    party.are_friends(x, y) and is_same_name(x, a) and is_same_name(y, b)
  }
}

spec fn Sentence.is_true_of(self, party: Party) -> Bool {
  (every name in @names { is_invited(party, name) })
    and every pair in @friendships { are_linked(party, pair.0, pair.1) }
}

pub spec fn loses_nothing(before: Party, after: Party) -> Bool {
  (every x: Text {
    if before.has(x) { after.has(x) }
  })
    and every x: Text, y: Text {
      if before.are_friends(x, y) { after.are_friends(x, y) }
    }
}

// The party gains all that the sentence says, and nothing else.
pub fn Sentence.add_to(self, edit party: Party) {
  claim @is_true_of(party) and loses_nothing(old party, party)
  claim if (old party).has_no_doubles() { party.has_no_doubles() }
  claim every x: Text {
    if party.has(x) { (old party).has(x) or @names.has(x) }
  }

  claim every x: Text, y: Text {
    if party.are_friends(x, y) { (old party).are_friends(x, y) or @links(x, y) }
  }

  @invite_to(edit party)
  @befriend_in(edit party)
}

fn Sentence.invite_to(self, edit party: Party) {
  claim every name in @names { is_invited(party, name) }
  claim if (old party).has_no_doubles() { party.has_no_doubles() }
  claim every x: Text {
    if (old party).has(x) { party.has(x) }
  }

  claim every x: Text {
    if party.has(x) { (old party).has(x) or @names.has(x) }
  }

  claim every x: Text, y: Text { party.are_friends(x, y) == (old party).are_friends(x, y) }

  for name in @names { _ = party.invite(name) }
}

fn Sentence.befriend_in(self, edit party: Party) {
  proved require every name in @names { is_invited(party, name) }
  claim every pair in @friendships { are_linked(party, pair.0, pair.1) }
  claim every x: Text { party.has(x) == (old party).has(x) }
  claim loses_nothing(old party, party)
  claim every x: Text, y: Text {
    if party.are_friends(x, y) { (old party).are_friends(x, y) or @links(x, y) }
  }

  for done, (a, b) in @friendships {
    invariant every i in 0..done { are_linked(party, @friendships[i].0, @friendships[i].1) }
    invariant every x: Text { party.has(x) == (old party).has(x) }
    invariant loses_nothing(old party, party)

    party.befriend(party.spelling(a), party.spelling(b))
  }
}

pub data BadLine { number: Size, text: Text, mistake: Mistake }

spec fn line_names(line: Str, x: Text) -> Bool {
  if read_sentence(line) returns sentence { sentence.names.has(x) } else { false }
}

spec fn line_links(line: Str, x: Text, y: Text) -> Bool {
  if read_sentence(line) returns sentence { sentence.links(x, y) } else { false }
}

spec fn is_understood(line: Str) -> Bool {
  trimmed(line).is_empty() or read_sentence(line) succeeds
}

spec fn is_taken_in(line: Str, party: Party) -> Bool {
  trimmed(line).is_empty()
    or if read_sentence(line) returns sentence { sentence.is_true_of(party) } else { false }
}

spec fn invents_nothing(lines: [Str], before: Party, after: Party) -> Bool {
  guests_were_named = every x: Text {
    if after.has(x) {
      before.has(x) or any line in lines { line_names(line, x) }
    }
  }

  guests_were_named and every x: Text, y: Text {
    if after.are_friends(x, y) {
      before.are_friends(x, y) or any line in lines { line_links(line, x, y) }
    }
  }
}

// Reads a whole list, which has a sentence on each line.
pub fn read_party(text: Str, take onto: Party = Party()) -> Party {
  spec lines = text.lines()
  claim if fails {
    any line in lines { not is_understood(line) }
  }

  claim if succeeds and (old onto).has_no_doubles() { result.has_no_doubles() }

  claim if succeeds {
    loses_nothing(old onto, result)
      and invents_nothing(lines, old onto, result)
      and every line in lines { is_taken_in(line, result) }
  }

  var party = onto
  for position, line in text.lines() {
    invariant loses_nothing(old onto, party) and invents_nothing(lines, old onto, party)
    invariant every i in 0..position { is_taken_in(lines[i], party) }
    invariant if (old onto).has_no_doubles() { party.has_no_doubles() }

    if trimmed(line).is_empty() { continue }
    sentence = read_sentence(line) catch mistake {
      fail BadLine { number: position + 1, text: line, mistake }
    }

    spec before = party
    sentence.add_to(edit party)
    prove every i in 0..position { is_taken_in(lines[i], party) } by {
      stays_taken_in(lines[i], before, party)
    }
  }

  party
}

// Each friendship is written once, so that deleting it there really does end it.
pub fn write_party(party: Party) -> Text {
  names = party.names()
  var text = ""
  for position, name in names {
    later_friends = names[position..].filter(other => party.are_friends(name, other))
    if not later_friends.is_empty() {
      text.add("{name} knows {later_friends.join(", ")}\n")
    } else if not names.any(other => party.are_friends(name, other)) {
      text.add("{name}\n")
    }
  }

  text
}
