import ./helpers/lines { Meant, pick, strays, tidied }
import ./party { Party }
import ./reading { BadLine, read_addition, read_party }
import ./sentences { Mistake, read_sentence }

test "no way of saying no makes a friendship" {
  negation = each("does not", "do NOT", "doesn't", "doesn’t", "don't", "Don’t")
  expect read_sentence("Ana {negation} know Ben") fails Mistake.negative
}

test "“don't” and “friend's” are refused with any apostrophe, and Ra'is with none" {
  var party = Party()
  for apostrophe in ["'", "’", "‘", "ʼ"] {
    for line in ["Ana and Eve don{apostrophe}t know Ben", "Ana doesn{apostrophe}t know Ben"] {
      expect read_party(line) fails BadLine { mistake: :negative, .. }
    }

    wife = "friend{apostrophe}s wife"
    expect read_party("Ana knows {wife}") fails BadLine { mistake: :not_a_name(wife), .. }
    party = read_addition("Ana knows Ra{apostrophe}is", party)
  }

  expect party.guest_count() == 2 and party.friendship_count() == 1
}

test "a word for nobody, everybody or each other is never a guest" {
  for nobody in ["nobody", "No one"] { expect tidied("Ana knows {nobody}") == "Ana\n" }
  for everybody in ["everyone", "Everybody"] {
    expect read_sentence("Ana knows {everybody}") fails Mistake.vague
  }

  for each_other in ["each other", "eachother", "One Another"] {
    expect tidied("Ana and Ben know {each_other}") == "Ana knows Ben\n"
  }
}

test "with a capital, any word that's refused or passed over can be a surname" (
  line: Meant,
  place: u8,
) {
  for word in strays.filter(stray => not stray.has(' ')) + ["all", "both", "also"] {
    var names = line.names()
    names[place % names.size] = "Ana {word[..1].upper_ascii()}{word[1..]}"
    expect read_sentence(line.worded(names)).names == names
  }
}

fn phrases_with(stray: Str, name: Str) -> List<Text> {
  [
    "{stray} {name}",
    "{name} {stray} work",
    "{name} ({stray} work)",
    "{name}—{stray}?",
    "{name} '{stray}'",
    "{name} {stray}’s wife",
    "“{stray}”",
  ]
}

test "a stray word in any name refuses the text" (
  sound: Meant,
  line: Meant,
  place: u8,
  setting: u8,
) {
  first_line = sound.worded(sound.names())
  for stray in strays {
    var names = line.names()
    position = place % names.size
    phrase = pick(phrases_with(stray, names[position]), setting)
    names[position] = phrase
    text = line.worded(names)
    expect read_party("{first_line}\n{text}") fails BadLine {
      number: 2,
      text,
      mistake: :not_a_name(phrase),
    }
  }
}

test "a word for no, nobody or everybody refuses its line, in any name" (
  line: Meant,
  place: u8,
  setting: u8,
) {
  settings: List<Text> = ["WORD else", "Ben (WORD Cleo)", "*WORD*", "almost WORD?"]
  vague: List<Text> = ["nobody", "no one", "No-one", "everyone", "EVERYBODY"]
  for word in vague + ["not", "NOT", "don't", "doesn’t"] {
    var names = line.names()
    names[place % names.size] = pick(settings, setting).replace("WORD", word)
    mistake: Mistake = if vague.has(word) { :vague } else { :negative }
    text = line.worded(names)
    expect read_party(text) fails BadLine { number: 1, text, mistake }
  }
}

// A line's refusal, or else the list that it gives, with all its apostrophes made plain.
fn outcome_of(line: Str, apostrophe: Str) -> Text {
  outcome = tidied(line.replace("'", apostrophe)) catch bad { bad.mistake.advice() }
  outcome.replace(apostrophe, "'").replace("’", "'")
}

test "which apostrophe is typed makes no difference to any word, wherever it stands" (
  line: Meant,
  place: u8,
  setting: u8,
) {
  settings: List<Text> = ["WORD", "Eve WORD", "'WORD'", "WORD's wife", "(WORD')", "Ra'WORD"]
  for word in strays + ["not", "don't", "DOESN'T", "nobody", "no one", "everyone", "knows"] {
    var names = line.names()
    names[place % names.size] = pick(settings, setting).replace("WORD", word)
    text = line.worded(names).replace("’", "'")
    for apostrophe in ["’", "‘", "ʼ"] {
      expect outcome_of(text, apostrophe) == outcome_of(text, "'")
    }
  }
}
