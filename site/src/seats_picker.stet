// Picks the number of seats at one table, or at all of them.
import browser
import ./plan { Seats, fewest_seats, most_seats }

// A number that has been reached, but doesn't count yet. Digits may not make one that a table can
// have.
type Pending = nothing | stepped_to(Seats) | typed(digits: Text, at: MonotonicTime)

fn Pending.seats(self) -> Seats? {
  match self {
    :nothing => none
    :stepped_to(seats) => seats
    :typed(digits, _) => read_seats(digits)
  }
}

fn read_seats(digits: Str) -> Seats? { Seats.of(try digits.to_int()) }

// After a longer pause than this, a digit starts a new number, unless it can finish the last.
const typing_pause = 1s

fn Pending.with_digit(self, digit: Str, now: MonotonicTime) -> Pending {
  :typed(digits, typed_at) = self else return :typed(digit, now)
  longer = "{digits}{digit}"
  goes_on = read_seats(longer) is not none or now - typed_at <= typing_pause
  :typed(if goes_on { longer } else { digit }, now)
}

// The browser doesn't say whether a select's list is open, so that's told from the keys. With Alt,
// Up and Down open the list, and don't step through the numbers.
fn may_open_list(event: KeyEvent) -> Bool { event.key is "Enter" | " " | "F4" or event.alt }

fn is_plain_digit(event: KeyEvent) -> Bool {
  event.key.parse_digits(10) is not none and not (event.ctrl or event.meta or event.alt)
}

// A closed select changes at every key, and too few seats would empty a table. So a number that's
// reached by keys only shows, until Enter is pressed or the focus leaves. A choice from the open
// list counts at once. `seats` is none for tables of mixed sizes.
pub view SeatsPicker(label: Str, seats: Seats?, on.pick: Seats) {
  var pending = Pending.nothing

  // Whether the select's next change comes from a key on the closed select, and not from its list.
  var is_stepping = false

  fn start_over() {
    @pending = :nothing
    @is_stepping = false
  }

  fn settle() {
    if @pending.seats() is some(count) { on.pick(count) }
    start_over()
  }

  fn press(event: KeyEvent) {
    if is_plain_digit(event) {
      // The browser's own search would take 11 for two 1s, and might stop at 10, or at 3 for 30.
      event.prevent_default()
      @pending = @pending.with_digit(event.key, Clock.monotonic())
    } else if event.key == "Enter" and @pending is not :nothing {
      event.prevent_default()
      settle()
    } else if event.key == "Escape" {
      start_over()
    } else {
      @is_stepping = not may_open_list(event)
    }
  }

  fn reach(count: Seats?) {
    @pending = if count is some(reached) { :stepped_to(reached) } else { :nothing }
    if not @is_stepping { settle() }
  }

  <select
    aria-label={label}
    value={if @pending.seats() is none { seats } else { @pending.seats() }}
    on.keydown={press(event)}
    on.pointerdown={@is_stepping = false}
    on.change={reach(value)}
    on.blur={settle()}
  >
    if seats is none { <option value="">"mixed"</option> }
    for count in fewest_seats..=most_seats { <option value={count}>"{count} seats"</option> }
  </select>
}
