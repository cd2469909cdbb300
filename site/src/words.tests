import ./helpers/lines { Lines, pick, tidied }
import ./reading { read_party }

test "what can't be seen in pasted text makes no second guest, and refuses no line" {
  expect tidied("Ana knows Ben\n\u{200e}Ben knows Cleo\n\u{200b}")
    == "Ana knows Ben\nBen knows Cleo\n"
  expect tidied("Ana and Ben know each other\t") == "Ana knows Ben\n"
}

const invisibles: List<Text> = [
  "\u{ad}", "\u{61c}", "\u{200b}", "\u{200e}", "\u{200f}", "\u{202a}", "\u{202c}", "\u{202e}",
  "\u{2060}", "\u{2068}", "\u{2069}", "\u{feff}",
]

test "two texts that look the same give the same list" (lines: Lines, hidden: List<(u8, u8)>) {
  plain = lines.map(line => line.worded(line.names())).join("\n\n")
  var pasted = ""
  for (position, char) in unicode.char_indices(plain) {
    for (place, mark) in hidden {
      if place % plain.size == position { pasted.add(pick(invisibles, mark)) }
    }

    if char == '\n' { pasted.add("\t ") }
    pasted.push_char(char)
  }

  expect read_party(pasted) == read_party(plain)
}
