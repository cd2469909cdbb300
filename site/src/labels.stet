// How names are fitted into the picture.
import ./point { Point }

pub type Anchor = start | middle | end

// Where a name is, from its guest's dot. The offset is turned along with the text.
pub data Label { offset: Point, anchor: Anchor, degrees: F64 = 0.0 }

const longest_line = 18
pub const letter_width = 7.6

pub fn shortened(name: Str, limit: Size = longest_line) -> Text {
  if name.char_count() <= limit { return name }
  var start = ""
  for char in name.chars {
    if start.char_count() < limit - 1 { start.push_char(char) }
  }

  "{start.trim()}…"
}

// How far from a dot the longest of these names reaches, when it's on one line.
pub fn room_for(names: [Text]) -> F64 {
  22.0 + letter_width * F64(min(names.map(name => name.char_count()).max() else 0, longest_line))
}

pub const line_height = 14.0

// A little more than this line takes in the usual fonts, even in bold.
pub fn width_of(line: Str) -> F64 {
  var width = 0.0
  for char in line.chars {
    width += match char {
      'i' | 'j' | 'l' | 'I' | ' ' | '.' | '\'' | '’' => 4.0
      'f' | 'r' | 't' | '-' => 5.4
      'm' | 'w' | 'M' | 'W' | '@' | '…' => 13.2
      'a'..='z' | '0'..='9' | 'à'..='ÿ' => 8.3
      ' '..='\u{2e7f}' => 10.6
      else => 16.0
    }
  }

  width
}

// In the web, a long name goes on two lines so as not to run into its neighbors.
pub fn stacked(name: Str) -> List<Text> {
  match name.cut_last(' ') {
    (first, some(last)) if name.char_count() > 9 => [
      shortened(first, limit: 11),
      shortened(last, limit: 11),
    ]
    else => [shortened(name, limit: 12)]
  }
}

expect stacked("Aunt Bea") == ["Aunt Bea"]
expect stacked("Zoë Featherstonehaugh") == ["Zoë", "Feathersto…"]
