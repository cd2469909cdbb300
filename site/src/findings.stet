// What has been worked out about the party, and which of it is on show.
import ./circles { Cutting }
import ./clusters { clusters_of }
import ./gathering { Gathering }
import ./guest_list
import ./party { Party }
import ./web { Web }

// This is replaced whole, so while a large party is being cut it's still about the one before. The
// page's other vars therefore know guests by name, and never by position.
pub var found = Gathering.of(Party())
pub var is_working = false

task find_circles {
  restart on guest_list.party

  names = guest_list.party.names()
  friendships = Web(guest_list.party, names)
  var cutting = Cutting(friendships), last_pause = Clock.monotonic()
  while cutting.cut_once() {
    if Clock.monotonic() - last_pause > 40ms {
      @is_working = true
      await sleep(1ms)
      last_pause = Clock.monotonic()
    }
  }

  @found = Gathering(names, friendships, cutting)
  @is_working = false
}

pub live shown_circles = @found.cutting.stages[@found.cutting.best_stage()].circles
pub live shown_clusters = clusters_of(@shown_circles, none)
pub live bridges = @found.bridges(@shown_circles)
