// Puts the findings into sentences.
import ./chart { Chart, Table }
import ./gathering { Absence }
import ./party { Party }
import ./plan { Plan }
import ./plus_one_seats { NoSeat }
import ./refusals { NoRoom, Refusal }

pub fn listed(names: [Text]) -> Text {
  if names.size < 2 { return names.join("") }
  "{names[..names.size - 1].join(", ")} and {names[names.size - 1]}"
}

pub fn briefly_listed(names: [Text]) -> Text {
  if names.size <= 3 { listed(names) } else { "{names[0]}, {names[1]} and {names.size - 2} more" }
}

expect briefly_listed(["A", "B", "C"]) == "A, B and C"
expect briefly_listed(["A", "B", "C", "D"]) == "A, B and 2 more"

pub fn describe_chain(names: [Text]) -> Text {
  match names {
    [only] => "{only} needs no introduction to {only}."
    [a, b] => "{a} and {b} already know each other."
    [_, friend, _] => "2 steps: {friend} knows them both."
    else => "{names.size - 1} steps, through {names.size - 2} go-betweens. No chain is shorter."
  }
}

pub fn describe_absence(name: Str, absence: Absence) -> Text {
  if absence.drifting.is_empty() { return "Without {name}, nobody drifts away." }
  drift = absence.cut_off().with_noun("guest drifts", "guests drift")
  others = absence.staying.size.with_noun("other", "others")
  groups = if absence.drifting.size > 1 { ", in {absence.drifting.size} groups" } else { "" }
  "Without {name}, {drift} away from {others}{groups}."
}

// The newcomers are named, so that a misspelling is noticed before it becomes a guest.
pub fn describe_additions(before: Party, after: Party) -> Text {
  newcomers = after.names_missing_from(before)
  invited = listed(newcomers)
  added = after.friendship_count() - before.friendship_count()
  tied = after.tie_count() - before.tie_count()
  links = listed(
    [
      (added, added.with_noun("friendship", "friendships")),
      (tied, tied.with_noun("tie", "ties")),
    ].filter_map(((count, words)) => if count > 0 { words } else { none })
  )
  match (added + tied, newcomers.size) {
    (0, 0) => "That’s on the list already."
    (0, _) => "Invites {invited}."
    (_, 0) => "Adds {links}."
    else => "Adds {links}, and invites {invited}."
  }
}

pub fn describe_free_seats(table: Table) -> Text {
  if table.free_seats() == 0 { "Full" } else { "{table.free_seats()} free" }
}

// For a change in the number of seats. It's none if everyone has kept theirs.
pub fn describe_emptied_tables(before: Plan, after: Plan) -> Text? {
  var numbers = List<Text>()
  for position, id in before.table_ids() {
    if after.count_at(id) < before.count_at(id) { numbers.push("{position + 1}") }
  }

  guests = before.places.size - after.places.size
  match numbers {
    [] => none
    [only] => "Table {only} now has too few seats, so its {guests} guests were unseated."
    else => "Tables {briefly_listed(numbers)} now have too few seats, so their {guests} guests were unseated."
  }
}

// Why those who wait can't just sit down. What holds for many is said once.
pub fn describe_obstacles(chart: Chart) -> List<Text> {
  var reasons = Set<Text>()
  for household in chart.waiting {
    obstacle = chart.obstacle_for(household) else continue
    (names, size) = (listed(household.members), household.members.size)
    reasons.add(match obstacle {
      :no_tables => "There are no tables. Add one."
      :all_full => "Every seat is taken. Add a table, or more seats."
      :too_large => "No table is large enough for {names}, who need {size} seats."
      :no_room_together => "No table has room for {names} together."
    })
  }

  reasons.keys()
}

pub fn describe_refusal(refusal: Refusal) -> Text {
  match refusal {
    :gone(some(name)) => "Nothing was changed, since another tab has renamed or removed {name}."
    :gone(none) => "Another tab has removed that guest or table."
    :no_room(no_room) => describe_no_room(no_room)
  }
}

fn describe_no_room(refusal: NoRoom) -> Text {
  NoRoom { table_number, household, room } = refusal
  names = listed(household)
  if room == 0 {
    return "Table {table_number} is full, so there’s no room for {names}."
  }

  "Table {table_number} has only {room.with_noun("seat", "seats")} for {names}, who need {household.size}."
}

pub fn describe_no_seat(refusal: NoSeat) -> Text {
  names = listed(refusal.plus_ones)
  if refusal.table_number is some(number) {
    "Table {number} has no room for {names}. First give it more seats, or move someone, in Tables."
  } else {
    "{names} would come with guests at different tables. First seat those together, in Tables."
  }
}
