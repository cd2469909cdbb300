// Dragging a household to a table, or to "Not seated".
import browser
import extra/sortable/dragging
import ./chart { Household }
import ./guest_list
import ./notices { toast_if_refused }
import ./plan { TableId }
import ./wording { listed }

pub type Spot = at_table(TableId) | waiting

pub var held: Household? = none

// Where the household would go if it were dropped now.
pub var spot: Spot? = none

pub live drag = dragging.drag<Household>(
  on.lift: @held = value,
  on.follow: aim(),
  on.drop: put_down(),
  on.cancel: let_go(),
)

fn aim() {
  under = document.element_from_point(@drag.pointer.x, @drag.pointer.y)?.closest("[data-spot]")
  @spot = under?.get_attribute("data-spot")
    .map(id => id.to_int().map(it => Spot.at_table(it)) else :waiting)
}

fn put_down() {
  head = Text(@held?.head() else return)
  match @spot {
    // A slip of the hand at its own table shouldn't pin it.
    some(:at_table(id)) if guest_list.current.plan().table_of(head) != id =>
      toast_if_refused(() => guest_list.arrange(:move(head, id)))
    some(:waiting) => toast_if_refused(() => guest_list.arrange(:unseat(head)))
    else => {}
  }

  let_go()
}

fn let_go() {
  @held = none
  @spot = none
}

task scroll_along {
  run while @held is not none

  room = document.get_element_by_id("room")?.as<HTMLElement>() else return
  @drag.capture_in(room)
  var last_frame = await Window.next_frame()
  loop {
    now = await Window.next_frame()
    @drag.scroll_near_edges(room, now - last_frame)
    last_frame = now
    aim()
  }
}

pub view Carried() {
  household = @held else return

  <p
    class="carried"
    aria-hidden="true"
    style.left="{@drag.pointer.x}px"
    style.top="{@drag.pointer.y}px"
  >
    {listed(household.members)}
  </p>
}
