// What the hosts have entered: who is coming, who knows whom, and who comes with whom.
import json { Json }
import text_search
import unicode

// A friendship goes both ways, so it's kept just once, with its names in order.
pub data Friendship { first: Text, second: Text }
pub Friendship is Json

fn between(a: Str, b: Str) -> Friendship {
  if a < b { Friendship { first: a, second: b } } else { Friendship { first: b, second: a } }
}

// A tie is a friendship between two guests who come together.
pub type Party {
  guests: Set<Text>,
  pub readonly friendships: Set<Friendship>,
  pub readonly ties: Set<Friendship> = Set(),
}
  // A friendship joins two different guests. A saved list is tested against this as it's read.
  claim every pair in @friendships {
    pair.first < pair.second and @guests.has(pair.first) and @guests.has(pair.second)
  }
  claim every pair in @ties { @friendships.has(pair) }

pub Party is Json

pub fn Party.new() -> Party {
  claim every name: Text { not result.has(name) }
  claim every a: Text, b: Text { not result.are_friends(a, b) }

  Party { guests: Set(), friendships: Set() }
}

pub fn Party.has(self, name: Str) -> Bool { @guests.has(name) }

pub fn Party.guest_count(self) -> Size { @guests.size }

pub fn Party.friendship_count(self) -> Size { @friendships.size }

pub fn Party.are_friends(self, a: Str, b: Str) -> Bool {
  claim if result { @has(a) and @has(b) }

  a != b and @friendships.has(between(a, b))
}

pub fn Party.tie_count(self) -> Size { @ties.size }

pub fn Party.are_tied(self, a: Str, b: Str) -> Bool {
  claim if result { @are_friends(a, b) }

  a != b and @ties.has(between(a, b))
}

pub spec fn lists_each_guest_once(party: Party, names: [Text]) -> Bool {
  names.size == party.guest_count()
    and (every name: Text { names.has(name) == party.has(name) })
    and every later in 0..names.size {
      every earlier in 0..later { names[earlier] != names[later] }
    }
}

// The names are sorted, so nothing that's worked out depends on the order they were typed in. An
// accented letter counts as its plain one.
pub fn Party.names(self) -> List<Text> {
  claim lists_each_guest_once(self, result)

  var names = List<Text>()
  for name in @guests { names.push(name) }
  names.sorted_by(name => (text_search.fold(key_of(name)), key_of(name), name))
}

pub fn Party.names_missing_from(self, other: Party) -> List<Text> {
  claim every name: Text { result.has(name) == (@has(name) and not other.has(name)) }

  @names().filter(name => not other.has(name))
}

// All four apostrophes count as one, in a name or in any other word.
pub fn with_plain_apostrophes(text: Str) -> Text {
  text.replace("’", "'").replace("‘", "'").replace("ʼ", "'")
}

// Names that differ only in case, or in which apostrophe they use, have the same key.
pub fn key_of(name: Str) -> Text { with_plain_apostrophes(unicode.name_key(name)) }

pub spec fn is_same_name(a: Str, b: Str) -> Bool { key_of(a) == key_of(b) }

// This isn't a claim of the type, since a saved list may have both O'Neil and O’Neil, and has to
// stay readable if Unicode's cases change.
pub spec fn Party.has_no_doubles(self) -> Bool {
  every x: Text, y: Text {
    if @has(x) and @has(y) and is_same_name(x, y) { x == y }
  }
}

// How the list spells this name, so that "ana" is the Ana who's already on it.
pub fn Party.spelling(self, typed: Str) -> Text {
  claim result == typed or (not @has(typed) and @has(result) and is_same_name(result, typed))
  claim @has(result) or every name in @guests { not is_same_name(name, typed) }

  if @has(typed) { return typed }
  key = key_of(typed)
  namesakes = @guests.keys().filter(name => key_of(name) == key)

  // Where a saved list has several, the one with the same apostrophes is the likeliest.
  closest = namesakes.first_where(name => unicode.name_key(name) == unicode.name_key(typed))
  closest else namesakes.first() else typed
}

// Adds a guest who isn't on the list yet, and returns the name as the list spells it.
pub fn Party.invite(edit self, typed: Str) -> Text {
  claim @has(result) and result == (old self).spelling(typed)
  claim every x: Text { @has(x) == ((old self).has(x) or x == result) }
  claim if (old self).has_no_doubles() { @has_no_doubles() }
  claim identical(@friendships, old @friendships) and identical(@ties, old @ties)

  name = @spelling(typed)
  @guests.add(name)
  name
}

spec fn is_same_pair(a: Str, b: Str, x: Str, y: Str) -> Bool {
  (a == x and b == y) or (a == y and b == x)
}

// Does nothing unless these are two different guests.
pub fn Party.befriend(edit self, a: Str, b: Str) {
  claim identical(@guests, old @guests) and identical(@ties, old @ties)
  claim if a != b and @has(a) and @has(b) { @are_friends(a, b) }
  claim every x: Text, y: Text {
    is_same_pair(a, b, x, y) or @are_friends(x, y) == (old self).are_friends(x, y)
  }

  if a != b and @has(a) and @has(b) { @friendships.add(between(a, b)) }
}

fn Party.befriend_all(edit self, name: Str, friends: [Text]) {
  claim identical(@guests, old @guests) and identical(@ties, old @ties)
  claim has_gained(old self, self, name, friends)

  for done, friend in friends {
    invariant has_gained(old self, self, name, friends[..done])

    @befriend(name, friend)
  }
}

// One of these two different guests has the name, and the other is among the friends.
spec fn joins(party: Party, name: Str, friends: [Text], x: Text, y: Text) -> Bool {
  x != y
    and party.has(x)
    and party.has(y)
    and ((x == name and friends.has(y)) or (y == name and friends.has(x)))
}

spec fn has_gained(before: Party, after: Party, name: Str, friends: [Text]) -> Bool {
  every x: Text, y: Text {
    after.are_friends(x, y) == (before.are_friends(x, y) or joins(before, name, friends, x, y))
  }
}

pub fn Party.unfriend(edit self, a: Str, b: Str) {
  claim identical(@guests, old @guests)
  claim every x: Text, y: Text {
    @are_friends(x, y) == ((old self).are_friends(x, y) and not is_same_pair(a, b, x, y))
  }

  claim every x: Text, y: Text {
    @are_tied(x, y) == ((old self).are_tied(x, y) and not is_same_pair(a, b, x, y))
  }

  @untie(a, b)
  _ = @friendships.swap_remove(between(a, b))
}

// Does nothing unless these two are friends.
pub fn Party.tie(edit self, a: Str, b: Str) {
  claim identical(@guests, old @guests) and identical(@friendships, old @friendships)
  claim every x: Text, y: Text {
    @are_tied(x, y)
      == ((old self).are_tied(x, y) or (is_same_pair(a, b, x, y) and @are_friends(x, y)))
  }

  if @are_friends(a, b) { @ties.add(between(a, b)) }
}

fn Party.tie_all(edit self, name: Str, partners: [Text]) {
  claim identical(@guests, old @guests) and identical(@friendships, old @friendships)
  claim has_gained_ties(old self, self, name, partners)

  for done, partner in partners {
    invariant has_gained_ties(old self, self, name, partners[..done])

    @tie(name, partner)
  }
}

spec fn has_gained_ties(before: Party, after: Party, name: Str, partners: [Text]) -> Bool {
  every x: Text, y: Text {
    after.are_tied(x, y)
      == (before.are_tied(x, y)
        or (before.are_friends(x, y) and joins(before, name, partners, x, y)))
  }
}

// The two stay friends.
pub fn Party.untie(edit self, a: Str, b: Str) {
  claim identical(@guests, old @guests) and identical(@friendships, old @friendships)
  claim every x: Text, y: Text {
    @are_tied(x, y) == ((old self).are_tied(x, y) and not is_same_pair(a, b, x, y))
  }

  _ = @ties.swap_remove(between(a, b))
}

pub fn Party.remove(edit self, name: Str) {
  claim every x: Text { @has(x) == ((old self).has(x) and x != name) }
  claim every x: Text, y: Text {
    @are_friends(x, y) == ((old self).are_friends(x, y) and x != name and y != name)
  }

  claim every x: Text, y: Text {
    @are_tied(x, y) == ((old self).are_tied(x, y) and x != name and y != name)
  }

  @ties.retain(pair => pair.first != name and pair.second != name)
  @friendships.retain(pair => pair.first != name and pair.second != name)
  _ = @guests.swap_remove(name)
}

pub fn Party.friends_of(self, name: Str) -> List<Text> {
  claim every other: Text { result.has(other) == @are_friends(name, other) }

  @names().filter(other => @are_friends(name, other))
}

// Those to whom this guest is tied.
pub fn Party.partners_of(self, name: Str) -> List<Text> {
  claim every other: Text { result.has(other) == @are_tied(name, other) }

  @names().filter(other => @are_tied(name, other))
}

// Gives each guest the spelling that the other list has for them, if it has one.
pub fn Party.respell_as_in(edit self, other: Party) {
  for name in @names() {
    spelling = other.spelling(name)
    if spelling != name { _ = @rename(name, spelling) }
  }
}

// The other guest, if any, with whom `rename` would merge this one.
pub fn Party.merge_partner(self, name: Str, typed: Str) -> Text? {
  claim if result is some(other) { other != name and @has(other) and is_same_name(other, typed) }

  var others = copy self
  others.remove(name)
  spelling = others.spelling(typed)
  if others.has(spelling) { spelling } else { none }
}

// If another guest has the new name, the two become one, which is how a misspelling is mended.
// Returns the name that the guest now goes by.
pub fn Party.rename(edit self, name: Str, typed: Str) -> Text {
  spec before = old self
  claim if not before.has(name) { identical(self, before) }
  claim if before.has_no_doubles() { @has_no_doubles() }

  // They take the name that was typed, unless another guest has it already.
  claim if before.has(name) { result == (before.merge_partner(name, typed) else typed) }
  claim if before.has(name) and result != typed {
    result != name and before.has(result) and is_same_name(result, typed)
  }

  claim if before.has(name) {
    every x: Text { @has(x) == (x == result or (before.has(x) and x != name)) }
  }

  // Their friendships go with them, and no other is made or lost.
  claim every x: Text, y: Text {
    if x != y and @has(x) and @has(y) {
      @are_friends(x, y)
        == (before.are_friends(x, y)
          or (x == result and before.are_friends(name, y))
          or (y == result and before.are_friends(name, x)))
    }
  }

  // So do their ties.
  claim every x: Text, y: Text {
    if x != y and @has(x) and @has(y) {
      @are_tied(x, y)
        == (before.are_tied(x, y)
          or (x == result and before.are_tied(name, y))
          or (y == result and before.are_tied(name, x)))
    }
  }

  if not @has(name) { return name }
  friends = @friends_of(name)
  partners = @partners_of(name)
  @remove(name)
  new_name = @invite(typed)
  @befriend_all(new_name, friends)
  @tie_all(new_name, partners)
  new_name
}
