// What can be done to the plan as a whole.
import browser
import icons { Icon }
import ./chart { write_chart }
import ./guest_list
import ./notices { toast_if_refused }
import ./seats_picker { SeatsPicker }

pub view PlanTools() {
  live sizes = Set.of(guest_list.chart.tables.map(table => table.seats)).keys()

  fn download() {
    Files.download(File([write_chart(guest_list.chart, guest_list.party)], "tables.txt"))
  }

  <div class="plan-tools">
    <button class="ghost" on.click={toast_if_refused(() => guest_list.arrange(:add_table))}>
      <Icon name={icons.plus}/>"Add a table"
    </button>
    if not @sizes.is_empty() {
      <label>
        "All"
        <SeatsPicker
          label="Seats at all tables"
          seats={if @sizes is [only] { only } else { none }}
          on.pick={toast_if_refused(() => guest_list.arrange(:set_all_seats(value)))}
        />
      </label>
    }
    <button
      class="ghost icon"
      aria-label="Download the plan"
      data-tip="Download the plan"
      on.click={download()}
    >
      <Icon name={icons.download}/>
    </button>
    <button class="primary" on.click={toast_if_refused(() => guest_list.arrange(:seat_everyone))}>
      "Seat everyone"
    </button>
  </div>
}
