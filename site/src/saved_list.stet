// The list as it's saved, with its seating plan. It's either the sample, which the hosts' first
// text replaces, or their own.
import format { Flat }
import json { Json }
import ./adding { loses_nothing }
import ./arranging { Step, arranged }
import ./card_edits { CardEdit, edited_on_card }
import ./following { follow, leaves_settled_alone, unseated_households }
import ./party { Party }
import ./plan { Plan }
import ./plus_one_seats { Seating, check_plus_ones }
import ./reading { read_addition, read_party, read_replacement }
import ./sample { sample_party }
import ./writing { write_party }

// These are saved as one value, so no tab can find one without the others. Earlier versions saved
// just the party, and `is_sample` is still left out wherever the party alone gives the answer.
// There's no plan until the hosts change the one that they start with.
pub type SavedList { list: Flat<Party>, marked_as_sample: Bool? = none, changed_plan: Plan? = none }
  claim if @changed_plan is some(plan) { plan.suits(@list.value) }

pub SavedList is Json {
  marked_as_sample as "is_sample"
  changed_plan as "plan"
}

pub fn SavedList.new(party: Party, is_sample: Bool = false) -> SavedList {
  claim identical(result.party(), party) and result.is_sample() == is_sample
  claim result.changed_plan is none

  needs_mark = is_sample != (party == sample_party())
  SavedList { list: Flat(party), marked_as_sample: if needs_mark { is_sample } else { none } }
}

pub fn SavedList.of_sample() -> SavedList { SavedList(sample_party(), is_sample: true) }

// For a list that an earlier version saved.
pub fn SavedList.unmarked(party: Party) -> SavedList { SavedList { list: Flat(party) } }

pub fn SavedList.party(self) -> read Party { @list.value }

pub fn SavedList.is_sample(self) -> Bool { @marked_as_sample else (@party() == sample_party()) }

// They may have different plans.
pub fn SavedList.is_same_list_as(self, other: SavedList) -> Bool {
  @party() == other.party() and @is_sample() == other.is_sample()
}

pub fn SavedList.plan(self) -> Plan {
  claim result.suits(@party())

  @changed_plan else Plan(@party())
}

pub fn SavedList.with_plan(self, plan: Plan) -> SavedList {
  proved require plan.suits(@party())
  claim identical(result.party(), @party()) and result.is_sample() == @is_sample()
  claim result.plan() == plan

  if plan == @plan() { self } else { SavedList { ..copy self, changed_plan: plan } }
}

// Seating never changes a guest, a friendship or a tie, and leaves the sample the sample.
pub fn SavedList.after(self, step: Step) -> SavedList {
  claim if succeeds {
    identical(result.party(), @party()) and result.is_sample() == @is_sample()
  }

  @with_plan(arranged(@plan(), @party(), step))
}

// Who waits because their household formed or grew in an edit of the earlier list. A list that
// replaced that one has no plan yet, and so has unseated nobody. Nor has a step in the plan, which
// leaves the party as it was.
pub fn SavedList.unseated_since(self, earlier: SavedList) -> List<Text> {
  (some(before), some(after)) = (earlier.changed_plan, @changed_plan) else return []
  if @party() == earlier.party() { [] } else { unseated_households(before, after, @party()) }
}

// An edit of the list, which keeps the plan where a new list would drop it. Fails if its plus-ones
// would cost anyone their seat.
pub fn SavedList.edited_to(self, party: Party, is_sample: Bool) -> SavedList {
  claim if succeeds {
    identical(result.party(), party) and result.is_sample() == is_sample
  }

  claim if succeeds { leaves_settled_alone(@plan(), result.plan(), party) }
  claim if succeeds and @changed_plan is some(plan) { identical(result.plan().tables, plan.tables) }

  // Only a newcomer is ever refused.
  claim if fails {
    any name: Text { party.has(name) and not @party().has(name) }
  }

  edited = with_plan_following(SavedList(party, is_sample: is_sample), @changed_plan)
  if (@changed_plan, edited.changed_plan) is (some(before), some(after)) {
    check_plus_ones(Seating { party: @party(), plan: before }, Seating { party, plan: after })
  }

  edited
}

// What's done on a guest's card leaves the sample the sample, and the hosts' own list their own.
pub fn SavedList.after_card_edit(self, name: Str, card_edit: CardEdit) -> SavedList {
  claim if succeeds {
    edited_on_card(@party(), name, card_edit) returns edited
      and identical(result.party(), edited)
      and result.is_sample() == @is_sample()
  }

  claim if succeeds { leaves_settled_alone(@plan(), result.plan(), result.party()) }
  claim if succeeds and @changed_plan is some(plan) { identical(result.plan().tables, plan.tables) }

  party = edited_on_card(@party(), name, card_edit)
  with_plan_following(SavedList(party, is_sample: @is_sample()), @changed_plan)
}

fn with_plan_following(list: SavedList, earlier: Plan?) -> SavedList {
  var plan = copy earlier else return list
  follow(edit plan, list.party())
  SavedList { ..list, changed_plan: plan }
}

// A renamed guest keeps their place, and two who are merged keep that of the one whose name stays.
// Returns the name that the guest now goes by.
pub fn SavedList.rename(edit self, name: Str, typed: Str) -> Text {
  spec before = (old self).plan()
  spec is_merge = (old self).party().has(result)
  claim if is_merge { leaves_settled_alone(before, @plan(), @party()) }
  claim if not is_merge {
    @plan().places.get(result) == before.places.get(name) and every other: Text {
      other == name or other == result or @plan().places.get(other) == before.places.get(other)
    }
  }

  var party = copy @party(), changed_plan = copy @changed_plan
  new_name = party.rename(name, typed)
  if not @party().has(new_name) and edit changed_plan is some(plan) {
    plan.rename(name, new_name)
    prove every tie in party.ties { party.are_tied(tie.first, tie.second) }
    prove every a: Text, b: Text {
      if @party().are_tied(a, b) { before.places.get(a) == before.places.get(b) }
    }

    prove plan.suits(party)
  }

  self = with_plan_following(SavedList(party, is_sample: @is_sample()), changed_plan)
  new_name
}

// The list once this text has been entered in "Who knows whom?".
pub fn SavedList.with_text(self, text: Str) -> SavedList {
  // The hosts' own list stays theirs, and gains what the text says without losing anything.
  claim if succeeds and not @is_sample() {
    not result.is_sample()
      and loses_nothing(@party(), result.party())
      and read_addition(text, @party()) returns added
      and identical(result.party(), added)
      and leaves_settled_alone(@plan(), result.plan(), added)
  }

  // The sample gives way to just what an empty page would get, unless that's nobody.
  claim if @is_sample() and read_party(text) returns fresh {
    if fresh.guest_count() == 0 {
      succeeds and identical(result, self)
    } else {
      succeeds
        and not result.is_sample()
        and identical(result.party(), fresh)
        and result.changed_plan is none
    }
  }

  if not @is_sample() { return @edited_to(read_addition(text, @party()), false) }

  fresh = read_party(text)
  if fresh.guest_count() == 0 { self } else { SavedList(fresh) }
}

// A list as Edit as text opened it, and the text that it was written out as.
pub type ListAsText { pub readonly list: SavedList, pub readonly text: Text }

pub fn ListAsText.new(list: SavedList) -> ListAsText {
  ListAsText { list, text: write_party(list.party()) }
}

// The list that Save in Edit as text makes of this text, before it's given this one's plan. Another
// tab may have changed this list since the editor was `opened`.
pub fn SavedList.rewritten_as(self, text: Str, opened: ListAsText) -> SavedList {
  var edited = read_replacement(text, @party())
  edited.respell_as_in(@party())

  // A saved list may have a name that doesn't read back the same, such as "Ben!".
  is_unchanged = text == opened.text or edited == opened.list.party()
  if is_unchanged { opened.list } else { SavedList(edited) }
}
