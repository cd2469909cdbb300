// Reads one line as one of the four sentences in which the hosts say who knows whom:
//
//     Ana knows Ben and Cleo
//     Ana, Ben and Cleo know each other
//     Ana comes with Ben and Cleo
//     Ana, Ben, Cleo
//
// The last one only invites them, so that pasting a plain guest list never invents a friendship.
import ./vocabulary { has_stray_words, is_comes_with, is_vague, is_word, phrase_of }
import ./words { unpunctuated, without_full_stop, words_of }

pub type Mistake =
  | no_name
  | no_subject
  | no_friend
  | no_companion
  | too_few
  | two_verbs
  | vague
  | negative
  | not_a_name(Text)
  | taken_plus_one(Text)

pub fn Mistake.advice(self) -> Text {
  match self {
    :no_name => "Type a name, or a sentence such as “Ana knows Ben”."
    :no_subject => "Put a name before “knows”."
    :no_companion => "Put a name on each side of “comes with”."
    :no_friend => "Say who it is that they know."
    :too_few => "It takes two or more to know each other."
    :two_verbs => "Use “knows” or “comes with” just once in each sentence."
    :vague => "Name each person, since only those you name are linked."
    :negative => "Only say who does know whom. Everyone else is a stranger."
    :not_a_name(phrase) =>
      "“{phrase}” doesn’t look like a name. Use just names, as in “Ana knows Ben and Cleo”."
    :taken_plus_one(guest) =>
      "{guest} already comes with someone else. Rename {guest} on their card first."
  }
}

// If it `is_household`, each of its friendships is a tie too. Its `companions` are the last of its
// names: those that follow "comes with", which may be short for a plus-one.
pub type Sentence {
  pub readonly names: List<Text>,
  pub readonly friendships: List<(Text, Text)> = [],
  pub readonly is_household: Bool = false,
  pub readonly companions: List<Text> = [],
}
  // Everyone whom it links is also invited.
  claim every pair in @friendships { @names.has(pair.0) and @names.has(pair.1) }
  claim @companions.is_empty()
    or (@is_household
      and @companions.size < @names.size
      and @names[@names.size - @companions.size..] == @companions)

fn names_in(words: [Text]) -> List<Text> {
  var runs: List<List<Text>> = [[]]
  for word in words {
    is_surname = without_full_stop(word) is "All" | "Both" | "Also" and runs[runs.size - 1].size > 0
    if is_word(word, :separator) and not is_surname {
      runs.push([])
    } else {
      runs[runs.size - 1].push(word)
    }
  }

  names =
    runs.map(run => Text(without_full_stop(run.join(" ")))).filter(name => not name.is_empty())
  refuse_phrases(names)
  names
}

pub fn refuse_phrases(names: [Text]) {
  if names.first_where(name => has_stray_words(name)) is some(phrase) {
    fail Mistake.not_a_name(phrase)
  }

  if names.any(name => is_vague(name)) { fail Mistake.vague }
}

fn subjects_in(words: [Text]) -> List<Text> {
  // With a capital, "Already" is the end of someone's name.
  names_in(if words.last() == "already" { words[..words.size - 1] } else { words })
}

spec fn says_comes_with(line: Str) -> Bool {
  any at in 0..words_of(line).size { is_comes_with(words_of(line), at) }
}

pub fn read_sentence(line: Str) -> Sentence {
  // A plain guest list never invents a friendship, and only "comes with" makes a tie.
  claim if succeeds and not result.friendships.is_empty() {
    says_comes_with(line) or any word in words_of(line) { is_word(word, :verb) }
  }

  claim if succeeds and result.is_household { says_comes_with(line) }

  words = words_of(line)
  if words.any(word => is_word(unpunctuated(word), :negation)) { fail Mistake.negative }
  comings = List.filled_by(words.size, at => Size(at)).filter(at => is_comes_with(words, at))
  if words.count(word => is_word(word, :verb)) + comings.size > 1 { fail Mistake.two_verbs }
  if comings is [at] {
    return coming_together(subjects_in(words[..at]), words[at + 2..])
  }

  verb = words.find_where(word => is_word(word, :verb)) else {
    names = names_in(words)
    if names.is_empty() { fail Mistake.no_name }
    return Sentence { names }
  }

  subjects = subjects_in(words[..verb])
  if subjects.is_empty() { fail Mistake.no_subject }
  rest = words[verb + 1..]
  match phrase_of(rest) {
    :each_other => all_acquainted(subjects)
    :nobody => Sentence { names: subjects }
    else => acquainted_with(subjects, names_in(rest))
  }
}

fn coming_together(subjects: [Text], rest: [Text]) -> Sentence {
  if subjects.is_empty() { fail Mistake.no_companion }
  match phrase_of(rest) {
    :nobody => Sentence { names: subjects }
    :each_other if subjects.size > 1 => one_household(subjects, [])
    else => {
      companions = names_in(rest)
      if companions.is_empty() { fail Mistake.no_companion }
      one_household(subjects, companions)
    }
  }
}

fn one_household(subjects: [Text], companions: [Text]) -> Sentence {
  proved require not subjects.is_empty()

  Sentence { ..all_acquainted(subjects + companions), is_household: true, companions }
}

pub fn Sentence.with_companions(self, companions: [Text]) -> Sentence {
  proved require not @companions.is_empty()

  one_household(@names[..@names.size - @companions.size], companions)
}

fn all_acquainted(names: [Text]) -> Sentence {
  claim succeeds == (names.size >= 2) and if succeeds { not result.is_household }
  claim if succeeds {
    result.names == names and every later in 0..names.size {
      every earlier in 0..later { result.friendships.has((names[earlier], names[later])) }
    }
  }

  if names.size < 2 { fail Mistake.too_few }
  var friendships = List<(Text, Text)>()
  for position, name in names {
    invariant every i in 0..position {
      every j in i + 1..names.size { friendships.has((names[i], names[j])) }
    }

    friendships.append(names[position + 1..].map(other => (name, other)))
  }

  Sentence { names, friendships }
}

fn acquainted_with(subjects: [Text], friends: [Text]) -> Sentence {
  claim succeeds == (friends.size > 0) and if succeeds { not result.is_household }

  // "Ana knows Ben and Cleo" says nothing about whether Ben knows Cleo.
  claim if succeeds {
    result.names == subjects + friends and every a: Text, b: Text {
      result.friendships.has((a, b)) == (subjects.has(a) and friends.has(b))
    }
  }

  if friends.is_empty() { fail Mistake.no_friend }
  friendships = subjects.flat_map(subject => friends.map(friend => (subject, friend)))
  Sentence { names: subjects + friends, friendships }
}
