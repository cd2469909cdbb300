// All that the page says about a plan.
import ./households { Households }
import ./party { Party }
import ./plan { Plan, Seats, TableId }

// Its members go by the alphabet, and the first of them stands for it.
pub data Household { members: List<Text>, is_pinned: Bool, is_stranded: Bool }

pub fn Household.head(self) -> Str { @members[0] }

pub data Table {
  key id: TableId,
  number: Int,
  seats: Seats,
  households: List<Household>,
  guests: List<Text>,
  introducer: Text?,
}

pub fn Table.free_seats(self) -> Int { @seats - @guests.size }

pub data Chart { tables: List<Table>, waiting: List<Household>, friendships_kept: Int }

pub fn Chart.new(party: Party, plan: Plan) -> Chart {
  households = Households(party)
  var friends_at_table = Map<Text, Int>(), friendships_kept = 0
  var has_friends = Set<Size>(), has_company = Set<Size>()
  for pair in party.friendships {
    are_together = plan.table_of(pair.first) is some(id) and plan.table_of(pair.second) == id
    both = [pair.first, pair.second].map(name => households.number_of[name])
    if are_together {
      friendships_kept += 1
      for name in [pair.first, pair.second] { friends_at_table.increment(name) }
    }

    if both[0] == both[1] { continue }
    has_friends.extend(both)
    if are_together { has_company.extend(both) }
  }

  all = List.filled_by(households.members.size, number => {
    members = households.members[number]
    is_seated = plan.places.has(members[0])
    Household {
      members,
      is_pinned: plan.is_pinned(members[0]),
      is_stranded: is_seated and has_friends.has(number) and not has_company.has(number),
    }
  })

  names = party.names()
  var tables = List<Table>()
  for position, id in plan.table_ids() {
    guests = names.filter(name => plan.table_of(name) == id)
    tables.push(Table {
      id,
      number: position + 1,
      seats: plan.tables[id],
      households: all.filter(household => plan.table_of(household.head()) == id),
      guests,
      introducer: guests
        .filter(name => friends_at_table.has(name))
        .min_by(name => -friends_at_table[name]),
    })
  }

  waiting = all.filter(household => not plan.places.has(household.head()))
  Chart { tables, waiting, friendships_kept }
}

pub fn Chart.seated_count(self) -> Int { @tables.sum(table => table.guests.size) }

pub fn Chart.stranded_count(self) -> Int {
  @tables.sum(table => table.households.count(household => household.is_stranded))
}

pub type Obstacle = no_tables | too_large | all_full | no_room_together

// Why a waiting household can't just sit down, if it can't.
pub fn Chart.obstacle_for(self, household: Household) -> Obstacle? {
  size = household.members.size
  if @tables.any(table => table.free_seats() >= size) { return none }
  if @tables.is_empty() { return :no_tables }
  if @tables.all(table => table.seats < size) { return :too_large }
  if @tables.all(table => table.free_seats() == 0) { :all_full } else { :no_room_together }
}

// The plan as it's downloaded.
pub fn write_chart(chart: Chart, party: Party) -> Text {
  var text = "", number_of = Map<Text, Int>()
  for table in chart.tables {
    guests = if table.guests.is_empty() { "nobody" } else { table.guests.join(", ") }
    text.add("Table {table.number}: {guests}\n")
    for name in table.guests { number_of[name] = table.number }
  }

  if not chart.tables.is_empty() { text.add("\n") }
  for name in party.names() {
    text.add("{name}: {number_of.get(name).map(number => "Table {number}") else "not seated"}\n")
  }

  text
}
