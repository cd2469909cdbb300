import random
import ./chart { Chart }
import ./helpers/seatings { FewTables, Wedding, seated }
import ./helpers/weddings { wedding_of }
import ./models/seating { Seated, plain_households, plain_totals, seated_in }
import ./reading { read_party }
import ./sample { sample_party }
import ./saved_list { SavedList }
import ./writing { write_party }

fn fits(seated: Seated, plan: Plan) -> Bool {
  plan.tables.all((id, seats) => seated.values().count(table => table == id) <= seats)
}

fn with_household_at(take seated: Seated, household: [Text], table: Int?) -> Seated {
  for name in household {
    if table is some(id) { seated[name] = id } else { _ = seated.swap_remove(name) }
  }

  seated
}

fn check_nothing_improves(list: SavedList) {
  (party, plan) = (list.party(), list.plan())
  (households, places) = (plain_households(party), seated_in(plan))
  totals = plain_totals(party, households, places)
  movers = households.filter(household => not plan.is_pinned(household[0]))
  for position, a in movers {
    moves = plan.table_ids().map(id => with_household_at(places, a, id))
    swaps = movers[..position].map(
      b => with_household_at(with_household_at(places, a, places.get(b[0])), b, places.get(a[0]))
    )

    for other in moves + swaps {
      expect not fits(other, plan) or plain_totals(party, households, other) <= totals
    }
  }
}

test "no move or swap improves the plan, and whoever waits is told why" (
  wedding: Wedding,
  unpinned: List<u8>,
) {
  set_time_limit(120s)
  var list = wedding.list()
  for guest in unpinned { list = list.after(:unpin("{guest % 9}")) }
  list = list.after(:seat_everyone)
  check_nothing_improves(list)
  chart = Chart(list.party(), list.plan())
  expect chart.waiting.all(household => chart.obstacle_for(household) is not none)
}

test "nor does any improve a plan for 60 guests who are short of seats" {
  set_time_limit(120s)
  list = SavedList(wedding_of(60, each(1, 2))).after(:set_all_seats(7))
  check_nothing_improves(list.after(:seat_everyone))
}

test "the plan depends on the list, tables and pins, and not on how they came about" (
  wedding: Wedding,
) {
  set_time_limit(120s)
  list = wedding.list()
  once = list.after(:seat_everyone)
  expect once.after(:seat_everyone) == once

  backward = read_party(write_party(list.party()).lines().reversed().join("\n"))
  expect list.edited_to(backward, false).after(:seat_everyone) == once
}

// The most guests who can be seated, by trying every table for every household.
fn most_seated(sizes: [Int], free: [Int]) -> Int {
  size = sizes.first() else return 0
  var most = most_seated(sizes[1..], free)
  for table in 0..free.size {
    if free[table] < size or free[..table].has(free[table]) { continue }
    left = List.filled_by(free.size, other => free[other] - if other == table { size } else { 0 })
    most = max(most, size + most_seated(sizes[1..], left))
  }

  most
}

type Family = Int where 1 <= it <= 2
type Families = List<Family> where it.size <= 9

fn with_families(sizes: [Int], seats: [Int]) -> SavedList {
  lines = List.filled_by(sizes.size, family => {
    names = List.filled_by(sizes[family], member => "F{family}-{member}")
    "{names.join(", ")} come with {names[0]}\nF{family}-0 knows F{family / 2}-0"
  })

  var list = seated(lines.join("\n"), 2, List.filled(seats.size, ""))
  for table, count in seats { list = list.after(:set_seats(table + 1, count)) }
  list
}

test "singles and couples get all the seats that they could" (
  sizes: Families,
  seats: FewTables,
  is_first_pinned: Bool,
) {
  set_time_limit(120s)
  var list = with_families(sizes.map(size => Int(size)), seats.map(count => Int(count)))
  var waiting = sizes.map(size => Int(size)), free = seats.map(count => Int(count))
  if is_first_pinned and not sizes.is_empty() and not seats.is_empty() {
    list = list.after(:move("F0-0", 1))
    free[0] -= waiting.remove(0)
  }

  expect list.after(:seat_everyone).plan().places.size
    == list.plan().places.size + most_seated(waiting, free)
}

// That isn't promised for every list, but it's the first aim.
test "larger families get all the seats that they could, where they hardly fit" {
  set_time_limit(120s)
  var dice = random.new(5)
  for _ in 0..20 {
    sizes = List.filled_by(9, _ => dice.between(2, 5))
    seats = List.filled_by(4, _ => dice.between(6, 9))
    expect with_families(sizes, seats).after(:seat_everyone).plan().places.size
      == most_seated(sizes, seats)
  }
}

test "the sample keeps at least 66 friendships within tables, and strands nobody" {
  party = sample_party()
  plan = SavedList(party).after(:seat_everyone).plan()
  expect plain_totals(party, plain_households(party), seated_in(plan)) is (40, 0, 66..=88)
}

test "a wedding of 200 fills 25 tables, and strands nobody" {
  set_time_limit(120s)
  party = wedding_of(200, 1)
  chart = Chart(party, SavedList(party).after(:seat_everyone).plan())
  expect (chart.tables.size, chart.seated_count(), chart.stranded_count()) == (25, 200, 0)
}
