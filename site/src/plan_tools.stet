// What can be done to the plan as a whole.
import browser
import icons { Icon }
import ./chart { write_chart }
import ./guest_list
import ./notices { toast_if_refused }
import ./plan { Seats, fewest_seats, most_seats }

pub view PlanTools() {
  live sizes = Set.of(guest_list.chart.tables.map(table => table.seats)).keys()

  fn download() {
    Files.download(File([write_chart(guest_list.chart, guest_list.party)], "tables.txt"))
  }

  <div class="plan-tools">
    <button class="ghost" on.click={toast_if_refused(() => guest_list.arrange(:add_table))}>
      <Icon name={icons.plus}/>"Add a table"
    </button>
    if not @sizes.is_empty() {
      <label>
        "All"
        <SeatsPicker
          label="Seats at all tables"
          seats={if @sizes is [only] { only } else { none }}
          on.pick={toast_if_refused(() => guest_list.arrange(:set_all_seats(value)))}
        />
      </label>
    }
    <button
      class="ghost icon"
      aria-label="Download the plan"
      data-tip="Download the plan"
      on.click={download()}
    >
      <Icon name={icons.download}/>
    </button>
    <button class="primary" on.click={toast_if_refused(() => guest_list.arrange(:seat_everyone))}>
      "Seat everyone"
    </button>
  </div>
}

// After a longer pause than this, a digit starts a new number, unless it can finish the last.
const typing_pause = 1s

// A closed select changes at every key, and too few seats would empty a table. So a number that's
// reached by keys only shows, until Enter is pressed or the focus leaves. A choice from the open
// list counts at once.
pub view SeatsPicker(label: Str, seats: Seats?, on.pick: Seats) {
  var unsettled: Seats? = none
  var is_keying = false
  var digits = ""
  var typed_at = Clock.monotonic()

  fn start_over() {
    @unsettled = none
    @is_keying = false
    @digits = ""
  }

  fn settle() {
    if @unsettled is some(count) { on.pick(count) }
    start_over()
  }

  // The browser's own search would take 11 for two 1s, and might stop at 10, or at 3 for 30.
  fn type_digit(digit: Str) {
    longer = "{@digits}{digit}"
    goes_on = read_seats(longer) is not none or Clock.monotonic() - @typed_at <= typing_pause
    @digits = if goes_on { longer } else { digit }
    @typed_at = Clock.monotonic()
    @unsettled = read_seats(@digits)
  }

  fn press(event: KeyEvent) {
    match event.key {
      digit
          if digit.parse_digits(10) is not none and not (event.ctrl or event.meta or event.alt) => {
        event.prevent_default()
        type_digit(digit)
      }
      "Enter" if @unsettled is not none or not @digits.is_empty() => {
        event.prevent_default()
        settle()
      }
      "Escape" => start_over()
      // These open the list.
      "Enter" | " " | "F4" => @is_keying = false
      else => @is_keying = not event.alt
    }
  }

  <select
    aria-label={label}
    value={if @unsettled is none { seats } else { @unsettled }}
    on.keydown={press(event)}
    on.pointerdown={@is_keying = false}
    on.change={
      @unsettled = value
      @digits = ""
      if not @is_keying { settle() }
    }
    on.blur={settle()}
  >
    if seats is none { <option value="">"mixed"</option> }
    for count in fewest_seats..=most_seats { <option value={count}>"{count} seats"</option> }
  </select>
}

fn read_seats(digits: Str) -> Seats? { Seats.of(try digits.to_int()) }
