// Finds the circles of friends by Girvan and Newman's method. The link that carries the most
// shortest routes is cut, the routes are counted again, and so on, and the web falls into pieces.
import ./chains { are_connected, distances_from }
import ./partition { Partition, islands_of }
import ./traffic { routes_by_link }
import ./web { Guest, Link, Web }

pub data Cut { link: Link, routes: F64 }

// The circles as they were just after one of them fell in two.
pub data Stage { cuts_made: Size, circles: Partition, fit: Int }

// A large party takes seconds, so this makes one cut at a time and the page can draw in between.
pub type Cutting {
  pub readonly whole: Web,
  remaining: Web,
  // Each circle's busiest link. A cut changes no other circle's routes, so theirs are kept.
  busiest: List<Cut?>,
  pub readonly cuts: List<Cut>,
  pub readonly stages: List<Stage>,
}
  // No stage leaves a guest out.
  claim @stages.size > 0 and every stage in @stages { stage.circles.group_of.size == @whole.size() }
  claim every stage in @stages { joins_no_strangers(stage.circles, @whole) }

// Nobody shares a circle with someone to whom they couldn't be introduced.
spec fn joins_no_strangers(circles: Partition, web: Web) -> Bool {
  every a in 0..circles.group_of.size {
    every b in 0..circles.group_of.size {
      if circles.group_of[a] == circles.group_of[b] { are_connected(web, a, b) }
    }
  }
}

pub fn Cutting.new(web: Web) -> Cutting {
  claim result.whole == web

  circles = islands_of(web)
  Cutting {
    whole: web,
    remaining: web,
    busiest: circles.groups.map(members => next_cut_in(members, web, web)),
    cuts: [],
    stages: [Stage { cuts_made: 0, circles, fit: fit_of(circles, web) }],
  }
}

// Returns false if there's nothing left to cut.
pub fn Cutting.cut_once(edit self) -> Bool {
  claim @whole == old @whole

  cut = busiest_of(@busiest.filter_map(candidate => candidate)) else return false
  @remaining.cut(cut.link)
  @cuts.push(cut)

  circles = @latest_circles()
  circle = circles.group_of[cut.link.a]
  leavers = smaller_side(circles.groups[circle], cut.link, @remaining)
  if not leavers.is_empty() {
    divided = circles.with_group(leavers)
    @stages.push(Stage { cuts_made: @cuts.size, circles: divided, fit: fit_of(divided, @whole) })
    @busiest.push(next_cut_in(leavers, @whole, @remaining))
  }

  @busiest[circle] = next_cut_in(@latest_circles().groups[circle], @whole, @remaining)
  true
}

// Makes whatever cuts are left.
pub fn Cutting.finished(take self) -> Cutting {
  claim result.whole == old @whole

  var cutting = self
  while cutting.cut_once() {}
  cutting
}

fn Cutting.latest_circles(self) -> read Partition { @stages[@stages.size - 1].circles }

// The position of the stage that fits best. Of equals, it's the one with the fewest circles.
pub fn Cutting.best_stage(self) -> Size {
  claim result < @stages.size
  claim every position, stage in @stages {
    if position < result {
      stage.fit < @stages[result].fit
    } else {
      stage.fit <= @stages[result].fit
    }
  }

  var best: Size = 0
  for position, stage in @stages {
    if stage.fit > @stages[best].fit { best = position }
  }

  best
}

// The position of the stage that had been reached after this many cuts.
pub fn Cutting.stage_after(self, cuts_made: Size) -> Size {
  @stages.find_last_where(stage => stage.cuts_made <= cuts_made) else never
}

// People who all know one another are a circle already, so they're never cut apart.
fn next_cut_in(members: [Guest], whole: Web, remaining: Web) -> Cut? {
  if members.all(a => members.all(b => a == b or whole.knows(a, b))) { return none }
  routes = routes_by_link(remaining, members)
  var candidates = List<Cut>()
  for a in members {
    for position, b in remaining.friends[a] {
      if a < b {
        candidates.push(Cut { link: Link { a, b }, routes: routes[a][position] })
      }
    }
  }

  busiest_of(candidates)
}

// Counts that differ by less than this differ only by rounding.
const rounding = 1e-7

// A tie goes to the names that come first in the alphabet.
fn busiest_of(candidates: [Cut]) -> Cut? {
  most = try candidates.map(cut => cut.routes).max()
  candidates.filter(cut => cut.routes >= most - rounding).min_by(cut => (cut.link.a, cut.link.b))
}

// Those who left the circle when this link was cut, which is nobody if it's still in one piece.
fn smaller_side(members: [Guest], link: Link, remaining: Web) -> List<Guest> {
  claim result.is_empty() or partition.are_some_of(result, members)

  distances = distances_from(remaining, link.a)
  near = members.filter(guest => distances[guest] is not none)
  far = members.filter(guest => distances[guest] is none)
  if near.size < far.size { near } else { far }
}

// Newman's modularity: how many more friendships lie inside circles than chance would put there.
// It's scaled to a whole number, so that stages compare exactly.
fn fit_of(circles: Partition, web: Web) -> Int {
  all_ends = web.friends.sum(friends => Int(friends.size))
  circles.groups.sum(members => {
    ends = members.sum(guest => Int(web.friends[guest].size))
    inner_ends = members.sum(a => Int(web.friends[a].count(b => circles.holds(Link { a, b }))))
    inner_ends * all_ends - ends * ends
  })
}
