// The English that the page knows: the words that shape a sentence, and those that no name may
// hold. The short forms for a plus-one are in `plus_ones`.
import ./words { bare_words, without_full_stop }

pub type Word = verb | separator | negation | part_of_name

table kind_of(word: Str) -> Word {
  "knows" or "know"             => :verb
  "," or "and" or "&" or "+" or "all" or "both" or "also" => :separator
  "not" or "doesn't" or "don't" => :negation
  else                          => :part_of_name
}

pub fn is_word(word: Str, kind: Word) -> Bool {
  kind_of(without_full_stop(word).lower_ascii()) == kind
}

// Either word alone may be part of a name, as in Anna Comes.
pub fn is_comes_with(words: [Text], at: Size) -> Bool {
  words[at..] is [first, second, ..]
    and first.lower_ascii() is "comes" | "come"
    and without_full_stop(second).lower_ascii() == "with"
}

pub type Phrase = each_other | nobody | everybody | someone

table meaning_of(name: Str) -> Phrase {
  "each other" or "eachother" or "one another" => :each_other
  "nobody" or "no one"                         => :nobody
  "everybody" or "everyone"                    => :everybody
  else                                         => :someone
}

pub fn phrase_of(words: [Text]) -> Phrase {
  meaning_of(without_full_stop(words.join(" ")).lower_ascii())
}

// These count only in lower case, since Mai Her and Anna Friend are real names.
const giveaways: List<Text> = [
  "already", "is", "are", "was", "were", "knew", "met", "friend", "friends", "from", "with", "too",
  "well", "never", "doesnt", "dont", "his", "her", "their",
]

fn pairs_in(words: [Text]) -> List<Text> {
  List.filled_by(max(words.size - 1, 0), i => "{words[i]} {words[i + 1]}".lower_ascii())
}

// Tells a scrap of English, such as "his wife" or "each other from work", from a name.
pub fn has_stray_words(name: Str) -> Bool {
  words = bare_words(name)
  words.any(word => giveaways.has(word))
    or pairs_in(words).any(pair => meaning_of(pair) == :each_other)
}

pub fn is_vague(name: Str) -> Bool {
  words = bare_words(name.lower_ascii())
  (words + pairs_in(words)).any(phrase => meaning_of(phrase) != :someone)
}
