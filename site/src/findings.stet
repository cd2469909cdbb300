// What has been worked out about the party, and which of it is on show.
import ./circles { Cutting }
import ./clusters { Cluster, clusters_of }
import ./gathering { Gathering }
import ./guest_list
import ./party { Party }
import ./web { Web }

// This is replaced whole, so while a large party is being cut it's still about the one before. The
// page's other vars therefore know guests by name, and never by position.
pub var found = Gathering.of(Party())
pub var is_working = false

task find_circles {
  restart on guest_list.party

  names = guest_list.party.names()
  friendships = Web(guest_list.party, names)
  var cutting = Cutting(friendships), last_pause = Clock.monotonic()
  while cutting.cut_once() {
    if Clock.monotonic() - last_pause > 40ms {
      @is_working = true
      await sleep(1ms)
      last_pause = Clock.monotonic()
    }
  }

  @found = Gathering(names, friendships, cutting)
  @is_working = false
  if @lifted is none { put_back() }
}

pub live shown_circles = @found.cutting.stages[@found.cutting.best_stage()].circles
pub live shown_clusters = clusters_of(@shown_circles, @absence)
pub live bridges = @found.bridges(@shown_circles)

pub fn caption_of(cluster: Cluster) -> Text {
  if cluster.fate is :drifts(_) { return "adrift" }
  if cluster.members.size == 1 { return "" }
  @found.title_of(@shown_circles.groups[cluster.circle])
}

// Lifting a guest out only asks "what if?", and leaves the list as it is.
var lifted_name: Text? = none

pub live lifted = @found.find(@lifted_name)
pub live absence = @lifted.map(guest => @found.absence_of(guest))
pub live those_present = if @lifted is some(guest) { @found.web.without(guest) } else { @found.web }

pub fn lift(name: Str) { @lifted_name = name }

pub fn put_back() { @lifted_name = none }
