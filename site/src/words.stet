// Splits typed or pasted text into words. What they mean is in `vocabulary`.
import unicode
import ./party { with_plain_apostrophes }

// "!" counts as one. No name keeps either, since any name may end a line once the list is written.
pub fn without_full_stop(text: Str) -> Str { text.trim_end_chars(ascii_set(".! ")) }

// These come along with pasted text, and mark its direction or where it may be broken. Joiners and
// variation selectors aren't among them, since they change how a name looks.
fn is_invisible_mark(char: Char) -> Bool {
  char is '\u{ad}' | '\u{61c}' | '\u{200b}' | '\u{200e}' | '\u{200f}' | '\u{feff}'
    or char is '\u{202a}'..='\u{202e}' | '\u{2060}'..='\u{2069}'
}

pub fn trimmed(line: Str) -> Str {
  unicode.trim_where(line, char => char.is_space() or is_invisible_mark(char))
}

pub fn words_of(line: Str) -> List<Text> {
  var spaced = ""
  for char in trimmed(line).chars {
    if char is ',' | ';' | '\t' {
      spaced.add(" , ")
    } else if not is_invisible_mark(char) {
      spaced.push_char(if char.is_space() { ' ' } else { char })
    }
  }

  spaced.words().list().map(word => Text(word))
}

// Unicode counts ʼ as a letter, so the apostrophes are made plain first.
pub fn unpunctuated(word: Str) -> Text {
  unicode.trim_where(with_plain_apostrophes(word), char => not unicode.is_word_char(char))
}

fn parts_words(char: Char) -> Bool {
  char.is_space() or (unicode.is_punctuation_or_symbol(char) and char != '\'')
}

// An apostrophe inside a word starts no new one, so "friend’s" holds "friend", but "Ra’is" no "is".
pub fn bare_words(name: Str) -> List<Text> {
  unicode.split_where(with_plain_apostrophes(name), parts_words)
    .map(part => unpunctuated(part))
    .filter(word => not word.is_empty())
    .map(word => Text(word.cut('\'').0))
}
