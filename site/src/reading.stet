// Reads a text that has a sentence on each line, and fails at the first line that's refused.
import ./adding { add_sentence, is_true_of, links, loses_nothing }
import ./party { Party }
import ./plus_ones { with_plus_one_named }
import ./sentences { Mistake, Sentence, read_sentence }
import ./words { trimmed }

part proofs/reading

pub data BadLine { number: Size, text: Text, mistake: Mistake }

// For a text that starts a new list.
pub fn read_party(text: Str) -> Party { read_lines(text, start: Party(), before: Party()) }

// For a text that adds to this list.
pub fn read_addition(text: Str, list: Party) -> Party {
  read_lines(text, start: list, before: list)
}

// For a text that's the whole of this list, edited.
pub fn read_replacement(text: Str, list: Party) -> Party {
  read_lines(text, start: Party(), before: list)
}

// Each line is added to `start`. A short form for a plus-one is judged by the list from `before`
// the text, so a tie that another of its lines makes doesn't count.
fn read_lines(text: Str, take start: Party, before: Party) -> Party {
  spec lines = text.lines()
  claim if fails {
    any line in lines { not is_understood(line) }
  }

  claim if succeeds and (old start).has_no_doubles() { result.has_no_doubles() }

  claim if succeeds {
    loses_nothing(old start, result)
      and invents_nothing(lines, old start, result)
      and every line in lines { is_taken_in(line, result) }
  }

  var party = start
  for position, line in text.lines() {
    invariant loses_nothing(old start, party) and invents_nothing(lines, old start, party)
    invariant every i in 0..position { is_taken_in(lines[i], party) }

    if trimmed(line).is_empty() { continue }
    sentence = read_line(line, party, before) catch mistake {
      fail BadLine { number: position + 1, text: line, mistake }
    }

    spec so_far = party
    add_sentence(edit party, sentence)
    prove every i in 0..position { is_taken_in(lines[i], party) } by {
      stays_taken_in(lines[i], so_far, party)
    }
  }

  party
}

fn read_line(line: Str, so_far: Party, before: Party) -> Sentence {
  with_plus_one_named(read_sentence(line), so_far, before)
}

// A line's reading depends on the lists only for a plus-one's name, and whether that's taken.
spec fn is_read_as(line: Str, sentence: Sentence) -> Bool {
  any so_far: Party, before: Party {
    read_line(line, so_far, before) returns reading and identical(reading, sentence)
  }
}

pub proof fn lists_affect_only_a_plus_one(line: Str, so_far: Party, before: Party) {
  claim if read_line(line, Party(), Party()) returns plain
      and plain.names.all(name => not name.ends_with("’s guest")) {
    read_line(line, so_far, before) returns reading and identical(reading, plain)
  }
}

spec fn line_names(line: Str, x: Text) -> Bool {
  any sentence: Sentence { is_read_as(line, sentence) and sentence.names.has(x) }
}

spec fn line_links(line: Str, x: Text, y: Text) -> Bool {
  any sentence: Sentence { is_read_as(line, sentence) and links(sentence, x, y) }
}

spec fn line_ties(line: Str, x: Text, y: Text) -> Bool {
  any sentence: Sentence {
    is_read_as(line, sentence) and sentence.is_household and links(sentence, x, y)
  }
}

spec fn is_understood(line: Str) -> Bool {
  trimmed(line).is_empty()
    or every so_far: Party, before: Party { read_line(line, so_far, before) succeeds }
}

spec fn is_taken_in(line: Str, party: Party) -> Bool {
  trimmed(line).is_empty()
    or any sentence: Sentence { is_read_as(line, sentence) and is_true_of(sentence, party) }
}

spec fn invents_nothing(lines: [Str], before: Party, after: Party) -> Bool {
  guests_were_named = every x: Text {
    if after.has(x) {
      before.has(x) or any line in lines { line_names(line, x) }
    }
  }

  ties_were_named = every x: Text, y: Text {
    if after.are_tied(x, y) {
      before.are_tied(x, y) or any line in lines { line_ties(line, x, y) }
    }
  }

  guests_were_named and ties_were_named and every x: Text, y: Text {
    if after.are_friends(x, y) {
      before.are_friends(x, y) or any line in lines { line_links(line, x, y) }
    }
  }
}
