// What can be done to the plan as a whole.
import browser
import icons { Icon }
import ./chart { write_chart }
import ./guest_list
import ./plan { Seats, fewest_seats, most_seats }

pub view PlanTools() {
  live sizes = Set.of(guest_list.chart.tables.map(table => table.seats)).keys()

  fn download() {
    Files.download(File([write_chart(guest_list.chart, guest_list.party)], "tables.txt"))
  }

  <div class="plan-tools">
    <button class="ghost" on.click={guest_list.arrange(:add_table)}>
      <Icon name={icons.plus}/>"Add a table"
    </button>
    if not @sizes.is_empty() {
      <label>
        "All"
        <SeatsPicker
          label="Seats at all tables"
          seats={if @sizes is [only] { only } else { none }}
          on.pick={guest_list.arrange(:set_all_seats(value))}
        />
      </label>
    }
    <button
      class="ghost icon"
      aria-label="Download the plan"
      data-tip="Download the plan"
      on.click={download()}
    >
      <Icon name={icons.download}/>
    </button>
    <button class="primary" on.click={guest_list.arrange(:seat_everyone)}>"Seat everyone"</button>
  </div>
}

pub view SeatsPicker(label: Str, seats: Seats?, on.pick: Seats) {
  <select aria-label={label} value={seats} on.change={if value is some(count) { on.pick(count) }}>
    if seats is none { <option value="">"mixed"</option> }
    for count in fewest_seats..=most_seats { <option value={count}>"{count} seats"</option> }
  </select>
}
