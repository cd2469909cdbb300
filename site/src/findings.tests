// No claim says what a view draws, so these read the page back and compare it with the plain model.
import test_tabs { BrowserTab, css, wait }
import ./helpers/pages { chain_shown, enter, open_card, open_on, open_with, pick_pair, text_of }
import ./helpers/parties { OneOfFew, crowd, few, party_of, web_of }
import ./helpers/stored { save_list }
import ./models/routes { all_distances, unreachable }
import ./reading { read_addition, read_party }
import ./web { Web, everyone }

with test_tabs

// More friendships than this would seldom leave anyone indispensable.
type Sparse = List<(OneOfFew, OneOfFew)> where it.size <= 14

fn guests_in(tab: BrowserTab, selector: Str) -> List<Guest> {
  tab.texts(css(selector)).map(name => Guest(name.to_int() else never))
}

test "the page keeps the brief's rules, whoever is lifted out" (
  pairs: Sparse,
  absent: OneOfFew,
  from: OneOfFew,
  to: OneOfFew,
) {
  set_time_limit(300s)
  tab = open_on(party_of(few, pairs))
  web = web_of(few, pairs)
  check_marks(tab, web)
  pick_pair(tab, "{from}", "{to}")
  check_chain(tab, all_distances(web), from, to)
  expect guests_in(tab, "#circles .name-tag").sorted() == everyone(few)

  open_card(tab, "{absent}")
  tab.click("Lift out {absent}")
  check_chain(tab, all_distances(web, absent: absent), from, to)
  check_drifting(tab, web, absent)
}

// The groups that the guest's friends are in without them, largest first.
fn groups_around(web: Web, absent: Guest) -> List<List<Guest>> {
  steps = all_distances(web, absent: absent)
  groups = web.friends[absent].map(
    friend => everyone(few).filter(other => steps[friend][other] < unreachable)
  )
  Set.of(groups).keys().sorted_by(members => (-Int(members.size), members[0]))
}

fn unfold(tab: BrowserTab) { tab.click(css("#indispensable summary")) }

fn check_marks(tab: BrowserTab, web: Web) {
  var needed = List<(Guest, Int)>()
  for guest in 0..few {
    groups = groups_around(web, guest)
    if groups.size > 1 {
      needed.push((guest, groups[1..].sum(members => Int(members.size))))
    }
  }

  expect guests_in(tab, ".guest.indispensable") == needed.map(((guest, _)) => guest)
  major = needed.filter(((_, count)) => count > 1).map(((guest, _)) => guest)
  expect guests_in(tab, ".guest.glowing") == major and tab.count(css(".halo")) == major.size
  expect tab.count(css(".guest .pip")) == needed.size - major.size
  expect guests_in(tab, "#indispensable .name-tag").sorted() == major
  if major.size < needed.size { unfold(tab) }
  needed.sort_by(((_, count)) => -count)
  expect guests_in(tab, "#indispensable .name-tag") == needed.map(((guest, _)) => guest)
  expect tab.texts(css("#indispensable small"))
    == needed.map(((_, count)) => "keeps {count.with_noun("guest", "guests")} in touch")
}

fn check_chain(tab: BrowserTab, steps: [List<Int>], from: Guest, to: Guest) {
  chain = guests_in(tab, ".chain .name-tag")
  if from == to or steps[from][to] == unreachable {
    expect chain.is_empty()
    return
  }

  expect chain.first() == from and chain.last() == to and chain.size - 1 == steps[from][to]
  for i in 1..chain.size { expect steps[chain[i - 1]][chain[i]] == 1 }
}

fn check_drifting(tab: BrowserTab, web: Web, absent: Guest) {
  groups = groups_around(web, absent)
  friends =
    groups.map(members => members.first_where(member => web.knows(absent, member)) else never)
  var adrift = List<Guest>(), advice = List<Text>()
  for group in 1..groups.size {
    adrift.extend(groups[group])
    advice.push("To keep them close, introduce {friends[group]} to {friends[0]}.")
  }

  expect guests_in(tab, ".drifting .name-tag") == adrift
  expect guests_in(tab, ".guest.adrift") == adrift.sorted()
  expect tab.texts(css(".drifting p")) == advice
}

test "a guest who's no longer needed isn't marked while the circles are being found" {
  set_time_limit(120s)
  tab = open_with("Ben knows Ana and Cleo")
  unfold(tab)
  tab.click("Lift out Ben")
  expect text_of(tab, ".guest.indispensable") == "Ben" and text_of(tab, ".guest.adrift") == "Cleo"

  enter(tab, "Ana knows Cleo\n{crowd()}")
  expect tab.is_visible("Finding the circles…")
  expect text_of(tab, ".guest.indispensable") == "" and text_of(tab, ".guest.adrift") == ""
  expect text_of(tab, "#indispensable p") == "One moment…" and text_of(tab, ".banner p") == ""
  wait(2s)
  expect text_of(tab, ".banner p") == "Without Ben, nobody drifts away."
}

test "whatever the page marks in mid-work is true of the list as it is now" (
  before: Sparse,
  after: Sparse,
  absent: OneOfFew,
) {
  set_time_limit(300s)
  tab = open_on(party_of(few, before))
  pick_pair(tab, "0", "1")
  open_card(tab, "{absent}")
  tab.click("Lift out {absent}")
  save_list(tab, read_addition(crowd(), party_of(few, after)))
  expect tab.is_visible("Finding the circles…")

  web = web_of(few, after)
  if tab.count(css(".chain")) > 0 { check_chain(tab, all_distances(web, absent: absent), 0, 1) }
  if tab.count(css(".banner p, .drifting, .adrift")) > 0 { check_drifting(tab, web, absent) }
  expect tab.count(css(".standing strong")) == 0 or groups_around(web, absent).size > 1

  tab.click("All guests")
  expect tab.is_visible("Finding the circles…")
  has_marks = tab.count(css(".guest.indispensable, #indispensable li")) > 0
  if has_marks or text_of(tab, "#indispensable > p") != "One moment…" { check_marks(tab, web) }
  ringed = guests_in(tab, ".guest.bridge, #bridges .name-tag")
  expect ringed.all(bridge => groups_around(web, bridge).size == 1)
}

test "a chain in a ring of 300 never shows beside the count of a list that has lost its link" {
  set_time_limit(300s)
  ring = List.filled_by(300, guest => "G{guest + 1} knows G{(guest + 1) % 300 + 1}")
  tab = open_on(read_party(ring.join("\n")))
  tab.set_frame_rate(1)
  pick_pair(tab, "G1", "G3")
  expect chain_shown(tab) == "G1 G2 G3"
  open_card(tab, "G1")
  always(
    () => text_of(tab, ".tally") == "300 guests, 300 friendships" or chain_shown(tab) != "G1 G2 G3",
    () => {
      tab.click("Remove: G2")
      wait(100ms)
    },
  )

  expect text_of(tab, ".tally") == "300 guests, 299 friendships"
  expect text_of(tab, ".verdict").starts_with("298 steps")
}

test "a small change is worked out at once, so the panel keeps the focus" {
  tab = open_with("Ben knows Ana, Cleo and Dev")
  tab.focus("Lift out Ben")
  save_list(tab, read_party("Ben knows Ana, Cleo, Dev and Eve"))
  expect text_of(tab, "#indispensable small") == "keeps 3 guests in touch"
  expect tab.is_focused("Lift out Ben")
}

test "those who keep just one guest in touch have a small mark, and are folded under one line" {
  tab = open_with(
    "Ana, Ben and Cleo know each other\nCleo comes with Dev\nBen knows Eve\nEve comes with Finn"
  )
  expect text_of(tab, ".guest.indispensable") == "Ben | Cleo | Eve"
  expect text_of(tab, ".guest:has(.halo)") == "Ben"
    and text_of(tab, ".guest:has(.pip)") == "Cleo | Eve"
  expect text_of(tab, "#indispensable .name-tag") == "Ben"
  expect text_of(tab, "#indispensable small") == "keeps 2 guests in touch"
  expect text_of(tab, "#indispensable summary") == "2 guests each keep just one in touch"
  unfold(tab)
  expect text_of(tab, "#indispensable .name-tag") == "Ben | Cleo | Eve"
}

test "work on a large party is dropped if the list changes before it's done" {
  set_time_limit(120s)
  tab = open_with("Ben knows Ana and Cleo")
  pick_pair(tab, "Ana", "Cleo")
  others = List.filled_by(28, number => "G{number}").join(", ")
  enter(tab, "Ana, Cleo, {others} know each other")
  expect tab.is_visible("Finding the circles…")
  tab.click("Undo")
  wait(2s)
  expect not tab.is_visible("Finding the circles…")
  expect chain_shown(tab) == "Ana Ben Cleo" and text_of(tab, ".guest.indispensable") == "Ben"
}
