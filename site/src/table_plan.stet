// The fourth view, which has the plan's totals, those who wait, and the tables.
import ./carrying { Carried }
import ./chart { Household }
import ./guest_list
import ./household_row { HouseholdRow }
import ./table_card { TableCard }
import ./wording { describe_obstacles }

pub view TablePlan() {
  <div class="plan">
    <Totals/>
    <div
      id="room"
      class="room"
      on.touchmove={if carrying.drag.is_lifted { event.prevent_default() }}
    >
      <Waiting households={guest_list.chart.waiting}/>
      <p class="hint">"Drag a household, or press its button to move, swap or pin it."</p>
      <div class="table-cards" tabindex="-1">
        for table in guest_list.chart.tables { <TableCard table={table}/> }
      </div>
    </div>
    <Carried/>
  </div>
}

view Totals() {
  (chart, party) = (guest_list.chart, guest_list.party)
  stranded = chart.stranded_count()

  <div class="totals" role="status">
    <p><strong>"{chart.seated_count()} of {party.guest_count()}"</strong> " seated"</p>
    <p class.has-stranded={stranded > 0}>
      <strong>"{stranded}"</strong>
      if stranded == 1 { " household stranded" } else { " households stranded" }
    </p>
    <p>
      <strong>
        "{chart.friendships_kept.with_commas()} of {party.friendship_count().with_commas()}"
      </strong>
      " friendships within tables"
    </p>
  </div>
}

view Waiting(households: [Household]) {
  <section
    id="waiting"
    class="waiting"
    class.aimed-at={carrying.spot is some(:waiting)}
    data-spot="waiting"
    aria-label="Not seated"
  >
    <h2>"Not seated" <small>" · {households.sum(household => household.members.size)}"</small></h2>
    <div class="queue">
      <div class="obstacles" role="status">
        for obstacle in describe_obstacles(guest_list.chart) { <p>{obstacle}</p> }
      </div>
      <ul>
        for household in households key household.head() { <HouseholdRow household={household}/> }
      </ul>
    </div>
  </section>
}
