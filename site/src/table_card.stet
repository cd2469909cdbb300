// One of the plan's tables.
import icons { Icon }
import ./carrying
import ./chart { Table }
import ./guest_list
import ./household_row { HouseholdRow }
import ./notices { toast_if_refused }
import ./seats_picker { SeatsPicker }
import ./wording { describe_free_seats }

pub view TableCard(table: Table) {
  <section
    id="table-{table.id}"
    class="table-card"
    class.aimed-at={carrying.spot == some(:at_table(table.id))}
    data-spot={table.id}
    aria-label="Table {table.number}"
  >
    <header>
      <h2>"Table {table.number}"</h2>
      <button
        class="ghost small icon"
        aria-label="Remove table {table.number}"
        data-tip="Remove this table"
        on.click={toast_if_refused(() => guest_list.arrange(:remove_table(table.id)))}
      >
        <Icon name={icons.x}/>
      </button>
      <SeatsPicker
        label="Seats at table {table.number}"
        seats={table.seats}
        on.pick={toast_if_refused(() => guest_list.arrange(:set_seats(table.id, value)))}
      />
      <p class="free">{describe_free_seats(table)}</p>
    </header>
    <ul>
      for household in table.households key household.head() {
        <HouseholdRow household={household}/>
      }
    </ul>
    if table.introducer is some(name) {
      <p class="introducer">"Introducer: " <strong>{name}</strong></p>
    }
  </section>
}
