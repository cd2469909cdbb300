// Adds what a sentence says to a party.
import ./party { Party, is_same_name }
import ./sentences { Sentence }

// The sentence says that these two know each other, though it may spell them another way.
pub spec fn links(sentence: Sentence, x: Text, y: Text) -> Bool {
  any pair in sentence.friendships {
    (is_same_name(x, pair.0) and is_same_name(y, pair.1))
      or (is_same_name(x, pair.1) and is_same_name(y, pair.0))
  }
}

spec fn is_invited(party: Party, name: Text) -> Bool {
  any x: Text { party.has(x) and is_same_name(x, name) }
}

spec fn are_linked(party: Party, a: Text, b: Text) -> Bool {
  is_same_name(a, b) or any x: Text, y: Text {
    party.are_friends(x, y) and is_same_name(x, a) and is_same_name(y, b)
  }
}

spec fn come_together(party: Party, a: Text, b: Text) -> Bool {
  is_same_name(a, b) or any x: Text, y: Text {
    party.are_tied(x, y) and is_same_name(x, a) and is_same_name(y, b)
  }
}

pub spec fn is_true_of(sentence: Sentence, party: Party) -> Bool {
  (every name in sentence.names { is_invited(party, name) })
    and (every pair in sentence.friendships { are_linked(party, pair.0, pair.1) })
    and if sentence.is_household {
      every pair in sentence.friendships { come_together(party, pair.0, pair.1) }
    }
}

pub spec fn loses_nothing(before: Party, after: Party) -> Bool {
  (every x: Text {
    if before.has(x) { after.has(x) }
  })
    and (every x: Text, y: Text {
      if before.are_friends(x, y) { after.are_friends(x, y) }
    })
    and every x: Text, y: Text {
      if before.are_tied(x, y) { after.are_tied(x, y) }
    }
}

// The party gains all that the sentence says, and nothing else.
pub fn add_sentence(edit party: Party, sentence: Sentence) {
  claim is_true_of(sentence, party) and loses_nothing(old party, party)
  claim if (old party).has_no_doubles() { party.has_no_doubles() }
  claim every x: Text {
    if party.has(x) { (old party).has(x) or sentence.names.has(x) }
  }

  claim every x: Text, y: Text {
    if party.are_friends(x, y) { (old party).are_friends(x, y) or links(sentence, x, y) }
  }

  claim every x: Text, y: Text {
    if party.are_tied(x, y) {
      (old party).are_tied(x, y) or (sentence.is_household and links(sentence, x, y))
    }
  }

  invite_names(edit party, sentence)
  make_friendships(edit party, sentence)
}

fn invite_names(edit party: Party, sentence: Sentence) {
  claim every name in sentence.names { is_invited(party, name) }
  claim if (old party).has_no_doubles() { party.has_no_doubles() }
  claim every x: Text {
    if (old party).has(x) { party.has(x) }
  }

  claim every x: Text {
    if party.has(x) { (old party).has(x) or sentence.names.has(x) }
  }

  claim every x: Text, y: Text { party.are_friends(x, y) == (old party).are_friends(x, y) }
  claim every x: Text, y: Text { party.are_tied(x, y) == (old party).are_tied(x, y) }

  for name in sentence.names { _ = party.invite(name) }
}

fn make_friendships(edit party: Party, sentence: Sentence) {
  proved require every name in sentence.names { is_invited(party, name) }
  claim every pair in sentence.friendships { are_linked(party, pair.0, pair.1) }
  claim every x: Text { party.has(x) == (old party).has(x) }
  claim loses_nothing(old party, party)
  claim every x: Text, y: Text {
    if party.are_friends(x, y) { (old party).are_friends(x, y) or links(sentence, x, y) }
  }

  claim if sentence.is_household {
    every pair in sentence.friendships { come_together(party, pair.0, pair.1) }
  }

  claim every x: Text, y: Text {
    if party.are_tied(x, y) {
      (old party).are_tied(x, y) or (sentence.is_household and links(sentence, x, y))
    }
  }

  for done, (a, b) in sentence.friendships {
    invariant if sentence.is_household {
      every i in 0..done {
        come_together(party, sentence.friendships[i].0, sentence.friendships[i].1)
      }
    }

    invariant every i in 0..done {
      are_linked(party, sentence.friendships[i].0, sentence.friendships[i].1)
    }

    invariant every x: Text { party.has(x) == (old party).has(x) }
    invariant loses_nothing(old party, party)

    (first, second) = (party.spelling(a), party.spelling(b))
    party.befriend(first, second)
    if sentence.is_household { party.tie(first, second) }
  }
}
