// Checks the names that are typed on a guest's card, by the same rules as a sentence.
import ./party { Party }
import ./sentences { read_sentence }
import ./words { without_full_stop, words_of }

// Gives none unless the text is one name that a sentence could hold.
pub fn read_name(text: Str) -> Text? {
  sentence = read_sentence(text) catch _ { return none }
  [name] = sentence.names else return none
  name
}

// What to tell someone whose text `read_name` has refused.
pub fn advice_on_name(text: Str) -> Text {
  _ = read_sentence(text) catch mistake {
    if mistake is :not_a_name(phrase) {
      return "“{phrase}” doesn’t look like a name. Type one like those in “Ana knows Ben”."
    }
  }

  "Type one name, with no comma, “and” or “knows” in it."
}

// The guest whose whole name this is, in any spelling that a sentence would take for theirs. It's
// first tried as it is, since a saved name such as "Ben!" doesn't read back the same.
pub fn guest_named(party: Party, typed: Str) -> Text? {
  claim if result is some(name) { party.has(name) }
  claim if party.has(typed) { result == typed }

  spellings: List<Text> = [typed, without_full_stop(words_of(typed).join(" "))]
  spellings.map(name => party.spelling(name)).first_where(name => party.has(name))
}
