// What has been worked out about the party, and which of it is on show.
import ./clusters { Cluster, clusters_of }
import ./gathering { Gathering, Inquiry }
import ./guest_list
import ./party { Party }
import ./web { Guest, Link }

// This is replaced whole, so while a large party is being cut it's still about the one before. The
// page's other vars therefore know guests by name, and never by position.
pub var found = Gathering.of(Party())

// This follows from the list, so it's true wherever `find_circles` may pause.
pub live is_working = @found.party != guest_list.party

// With more friendships than this, the wait is long enough to notice.
const many_friendships = 400

task find_circles {
  restart on guest_list.party

  if not @is_working { return }
  if guest_list.party.friendship_count() > many_friendships { await let_page_draw() }
  var inquiry = Inquiry(guest_list.party), last_pause = Clock.monotonic()
  while inquiry.cut_once() {
    if Clock.monotonic() - last_pause > 40ms {
      await let_page_draw()
      last_pause = Clock.monotonic()
    }
  }

  @found = inquiry.finished()
  show_best()
  if @lifted is none { put_back() }
}

fn let_page_draw() { await sleep(1ms) }

pub live best_stage = @found.cutting.best_stage()
pub live best_circles = @found.cutting.stages[@best_stage].circles
pub live cuts_needed = @found.cutting.stages[@best_stage].cuts_made

// How far along the cutting is shown. The numbers count cuts.
type Progress = at_best | held(Size) | replaying(Size)

var progress = Progress.at_best

pub live is_replaying = @progress is :replaying(_)

pub live cuts_made = match @progress {
  :at_best => @cuts_needed
  :held(count) | :replaying(count) => count
}

pub live next_cut = if @is_replaying { @found.cutting.cuts.get(@cuts_made) } else { none }

pub fn show_best() { @progress = :at_best }

pub fn show_stage(stage: Size) { @progress = :held(@found.cutting.stages[stage].cuts_made) }

pub fn start_replay() {
  put_back()
  @progress = :replaying(0)
}

pub fn stop_replay() {
  if @is_replaying { show_best() }
}

task replay_cuts {
  run while @is_replaying

  while @cuts_made < @cuts_needed {
    // A long replay goes faster.
    await sleep(Duration.from_ms((30_000 / @cuts_needed).clamp(300, 1800)))
    @progress = :replaying(@cuts_made + 1)
  }

  show_best()
}

pub live shown_stage = @found.cutting.stage_after(@cuts_made)
pub live shown_circles = @found.cutting.stages[@shown_stage].circles
pub live shown_clusters = clusters_of(@shown_circles, @absence)

// Nobody is marked, or said to drift, while `found` is out of date, since it may no longer be true.
pub live indispensable: List<Guest> = if @is_working { [] } else { @found.indispensable }
pub live bridges: List<Guest> = if @is_working { [] } else { @found.bridges(@shown_circles) }
pub live absence = if @is_working { none } else { @lifted.map(guest => @found.absence_of(guest)) }

// Each indispensable guest, and how many they keep in touch, with the most first.
pub live keeping_in_touch = @indispensable
  .map(guest => (guest, @found.absence_of(guest).cut_off()))
  .sorted_by(((_, cut_off)) => -cut_off)

// So many keep just one in touch, such as a partner, that they'd outshine the rest.
pub live glowing =
  @keeping_in_touch.filter(((_, cut_off)) => cut_off > 1).map(((guest, _)) => guest)

tested claim @found.party == guest_list.party
  or (@indispensable.is_empty() and @bridges.is_empty() and @absence is none)

pub fn caption_of(cluster: Cluster) -> Text {
  if cluster.fate is :drifts(_) { return "adrift" }
  if cluster.members.size == 1 { return "" }
  @found.title_of(@shown_circles.groups[cluster.circle])
}

// Lifting a guest out only asks "what if?", and leaves the list as it is.
var lifted_name: Text? = none

pub live lifted = @found.find(@lifted_name)

pub fn lift(name: Str) {
  stop_replay()
  @lifted_name = name
}

pub fn put_back() { @lifted_name = none }

live replayed_links =
  Set.of(@found.cutting.cuts[..if @is_replaying { @cuts_made } else { 0 }].map(cut => cut.link))

// Whether a link is drawn as broken, because its guest is lifted out or the replay has cut it.
pub fn is_severed(link: Link) -> Bool {
  link.touches(@lifted)
    or @replayed_links.has(Link { a: min(link.a, link.b), b: max(link.a, link.b) })
}
