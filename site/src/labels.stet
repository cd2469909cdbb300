// How names are fitted into the picture.
import ./point { Point }

pub type Anchor = start | middle | end

// Where a name is, from its guest's dot. The offset is turned along with the text.
pub data Label { offset: Point, anchor: Anchor, degrees: F64 = 0.0 }

const longest_line = 18
pub const letter_width = 7.6

pub fn shortened(name: Str, limit: Size = longest_line) -> Text {
  if name.char_count() <= limit { return name }
  var start = ""
  for char in name.chars {
    if start.char_count() < limit - 1 { start.push_char(char) }
  }

  "{start.trim()}…"
}

// How far from a dot the longest of these names reaches, when it's on one line.
pub fn room_for(names: [Text]) -> F64 {
  22.0 + letter_width * F64(min(names.map(name => name.char_count()).max() else 0, longest_line))
}

// At a table, a long name goes on two lines so as not to run into its neighbors.
pub fn stacked(name: Str) -> List<Text> {
  match name.cut_last(' ') {
    (first, some(last)) if name.char_count() > 9 => [
      shortened(first, limit: 11),
      shortened(last, limit: 11),
    ]
    else => [shortened(name, limit: 12)]
  }
}

expect stacked("Aunt Bea") == ["Aunt Bea"]
expect stacked("Zoë Featherstonehaugh") == ["Zoë", "Feathersto…"]
