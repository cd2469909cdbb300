// Tells a scrap of English, such as "his wife" or "Ben from work", from a name.
import unicode
import ./party { with_plain_apostrophes }

// These count only in lower case, since Mai Her and Anna Friend are real names.
const giveaways: List<Text> = [
  "already", "is", "are", "was", "were", "knew", "met", "friend", "friends", "from", "with", "too",
  "well", "never", "doesnt", "dont", "his", "her", "their",
]

pub fn has_stray_words(name: Str) -> Bool {
  words = bare_words(name)
  in_any_case = " {words.join(" ")} ".lower_ascii()
  words.any(word => giveaways.has(word))
    or in_any_case.contains(" each other ")
    or in_any_case.contains(" one another ")
}

// Unicode counts ʼ as a letter, so the apostrophes are made plain first.
pub fn unpunctuated(word: Str) -> Text {
  unicode.trim_where(with_plain_apostrophes(word), char => not unicode.is_word_char(char))
}

fn parts_words(char: Char) -> Bool {
  char.is_space() or (unicode.is_punctuation_or_symbol(char) and char != '\'')
}

// An apostrophe inside a word starts no new one, so "friend’s" holds "friend", but "Ra’is" no "is".
pub fn bare_words(name: Str) -> List<Text> {
  unicode.split_where(with_plain_apostrophes(name), parts_words)
    .map(part => unpunctuated(part))
    .filter(word => not word.is_empty())
    .map(word => Text(word.cut('\'').0))
}
