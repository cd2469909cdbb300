// Checks the names that are typed on a guest's card, by the same rules as a sentence.
import ./party { Party, key_of }
import ./sentences { read_sentence }
import ./words { without_full_stop, words_of }

// Gives none unless the text is one name that a sentence could hold.
pub fn read_name(text: Str) -> Text? {
  sentence = read_sentence(text) catch _ { return none }
  [name] = sentence.names else return none
  name
}

// What to tell someone whose text `read_name` has refused.
pub fn advice_on_name(text: Str) -> Text {
  _ = read_sentence(text) catch mistake {
    if mistake is :not_a_name(phrase) {
      return "“{phrase}” doesn’t look like a name. Type one like those in “Ana knows Ben”."
    }
  }

  "Type one name, with no comma, “and” or “knows” in it."
}

// The guest whose whole name this is, in any spelling that a sentence would take for theirs. It's
// first tried as it is, since a saved name such as "Ben!" doesn't read back the same.
fn guest_named(party: Party, typed: Str) -> Text? {
  claim if result is some(name) { party.has(name) }
  claim if party.has(typed) { result == typed }

  spellings: List<Text> = [typed, without_full_stop(words_of(typed).join(" "))]
  spellings.map(name => party.spelling(name)).first_where(name => party.has(name))
}

// Whose whole name has been typed under "Knows". Only a stranger can be linked.
pub type WholeName = stranger(Text) | friend(Text) | own

// The `others` are those who have what was typed as part of their name.
pub data Search { whole_name: WholeName?, others: List<Text> }

// Searches for a friend, on the card of its `owner`.
pub fn Search.new(party: Party, owner: Str, typed: Str) -> Search {
  (named, key) = (guest_named(party, typed), key_of(typed))
  Search {
    whole_name: named.map(name => whole_name_of(party, owner, name)),
    others: party.names()
      .filter(name => name != owner and name != named and key_of(name).contains(key)),
  }
}

fn whole_name_of(party: Party, owner: Str, name: Str) -> WholeName {
  if name == owner { return :own }
  if party.are_friends(owner, name) { :friend(name) } else { :stranger(name) }
}
