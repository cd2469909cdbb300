// Which two guests are to be introduced. They're the last two that the pointer rested on, and
// whoever it's over just now stands in as the second.
import ./findings
import ./guest_list
import ./web { Guest }

// A name is empty until someone is chosen.
pub data Pair { from: Text = "", to: Text = "" }

fn Pair.then(self, name: Str) -> Pair {
  latest = if @to.is_empty() { @from } else { @to }
  if latest.is_empty() { return Pair { from: name } }
  if latest == name { self } else { Pair { from: latest, to: name } }
}

// A square of the grid stands for two guests at once.
pub type Target = guest(Text) | square(Pair)

var chosen = Pair {}
var hovered: Target? = none

// A guest may have left the list since they were pointed at.
fn still_invited(both: Pair) -> Pair {
  Pair { from: if_invited(both.from), to: if_invited(both.to) }
}

fn if_invited(name: Str) -> Text {
  if findings.found.names.has(name) { name } else { "" }
}

live settled = still_invited(@chosen)

pub live pair = match @hovered {
  some(:guest(name)) => still_invited(@settled.then(name))
  some(:square(both)) => still_invited(both)
  none => @settled
}

pub live ends = [@pair.from, @pair.to].filter_map(name => findings.found.find(name))

// It's empty unless two guests are chosen and a chain joins them. It's also empty while the
// findings are out of date, since it might use a friendship that has just been removed.
pub live chain: List<Guest> = if not findings.is_working and @ends is [from, to] {
  findings.found.chain(from, to, findings.lifted) else []
} else {
  []
}

tested claim @chain.is_empty() or findings.found.party == guest_list.party

// Passing over a guest on the way to another takes less time than this.
const resting_time = 300ms

task notice_rest {
  restart on @hovered

  if @hovered is none { return }
  await sleep(resting_time)
  @chosen = @pair
}

pub fn hover(take target: Target) { @hovered = target }

pub fn leave() { @hovered = none }

pub fn choose(name: Str) { @chosen = @settled.then(name) }

pub fn choose_pair(take both: Pair) {
  @chosen = both
  @hovered = none
}

pub fn clear() { choose_pair(Pair {}) }

var card_name: Text? = none

// The guest whose card is open. The findings may still have one who has left the list, and who
// can't be edited.
pub live on_card = if @card_name is some(name) and guest_list.party.has(name) {
  findings.found.find(name)
} else {
  none
}

tested claim if @on_card is some(guest) { guest_list.party.has(findings.found.names[guest]) }

pub fn open_card(name: Str) { @card_name = name }

pub fn close_card() { @card_name = none }
