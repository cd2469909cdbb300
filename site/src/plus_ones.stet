// "Ana comes with a guest" is short for "Ana comes with Ana’s guest". Where a plus-one sits is in
// `plus_one_seats`.
import ./households { household_of }
import ./party { Party }
import ./sentences { Mistake, Sentence, refuse_phrases }

// Unicode has a hyphen of its own, and one that doesn't break. Both look like "-".
pub fn is_short_form(companion: Str) -> Bool {
  plain = companion.lower_ascii().replace("\u{2010}", "-").replace("\u{2011}", "-")
  (plain.strip_prefix("a ") else plain) is "guest" | "plus-one" | "plus one" | "+1"
}

// The households of the list from `before` the sentence's text keep their plus-ones. A new one is
// named after a guest as that list spells them, or else as the list `so_far` does.
pub fn with_plus_one_named(sentence: Sentence, so_far: Party, before: Party) -> Sentence {
  // Only a "comes with" sentence is ever changed.
  claim sentence.is_household or (succeeds and identical(result, sentence))

  // No other name is changed, dropped or added.
  claim if succeeds {
    result.names.size == sentence.names.size
      and every i, name in sentence.names { is_short_form(name) or result.names[i] == name }
  }

  if not sentence.companions.any(name => is_short_form(name)) { return sentence }
  sentence.with_companions(spelled_out(sentence.companions, sentence.names[0], so_far, before))
}

// Everyone who comes with "Ana’s guest" is in Ana's own household.
spec fn has_own_guest_or_none(party: Party, name: Text) -> Bool {
  every other: Text {
    if party.are_tied(party.spelling("{name}’s guest"), other) {
      household_of(party, name).has(other)
    }
  }
}

fn spelled_out(companions: [Text], first: Str, so_far: Party, before: Party) -> List<Text> {
  // A short form never takes another household's plus-one.
  claim if succeeds and companions.any(name => is_short_form(name)) {
    has_own_guest_or_none(before, before.spelling(so_far.spelling(first)))
  }

  claim if companions.all(name => not is_short_form(name)) { succeeds and result == companions }
  claim if succeeds {
    result.size == companions.size and every i in 0..companions.size {
      result[i]
        == if is_short_form(companions[i]) {
          "{before.spelling(so_far.spelling(first))}’s guest"
        } else {
          companions[i]
        }
    }
  }

  if not companions.any(name => is_short_form(name)) { return companions }
  bringer = before.spelling(so_far.spelling(first))
  plus_one = "{bringer}’s guest"

  // An older list may spell the first name in a way that's now refused.
  refuse_phrases([plus_one])
  refuse_if_taken(before, plus_one, bringer)
  companions.map(name => if is_short_form(name) { plus_one } else { name })
}

// A plus-one keeps their name when their guest is renamed, so it may be another Ana's.
fn refuse_if_taken(party: Party, plus_one: Str, bringer: Str) {
  guest = party.spelling(plus_one)
  has_company = party.ties.any(tie => tie.first == guest or tie.second == guest)
  if has_company and not household_of(party, bringer).has(guest) {
    fail Mistake.taken_plus_one(guest)
  }
}
