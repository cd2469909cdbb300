import ./helpers/parties { OneOfFew, few, web_of }
import ./models/routes { all_traffic }

fn best_circles(web: Web) -> List<List<Guest>> {
  cutting = Cutting(web).finished()
  cutting.stages[cutting.best_stage()].circles.groups
}

expect best_circles(web_of(0, [])).is_empty()
expect best_circles(web_of(2, [])) == [[0], [1]]
expect best_circles(web_of(4, [(0, 1), (0, 2), (0, 3)])) == [[0, 1, 2, 3]]

// Halving a square fits no better than leaving it whole.
expect best_circles(web_of(4, [(0, 1), (1, 2), (2, 3), (3, 0)])) == [[0, 1, 2, 3]]

test "two triangles part at the link between them, and are cut no further" {
  web = web_of(6, [(0, 1), (1, 2), (2, 0), (2, 3), (3, 4), (4, 5), (5, 3)])
  cutting = Cutting(web).finished()
  expect cutting.cuts == [Cut { link: Link { a: 2, b: 3 }, routes: 9.0 }]
  expect cutting.stages.map(stage => stage.fit) == [0, 2 * (6 * 14 - 7 * 7)]
  expect best_circles(web) == [[0, 1, 2], [3, 4, 5]]
}

test "each cut is the busiest, and the circles are the pieces" (pairs: List<(OneOfFew, OneOfFew)>) {
  check_cuts(web_of(few, pairs))
}

// Every link of a cube carries as much as any other, but thirds and sixths don't add up exactly.
test "rounding doesn't decide a tie" {
  var edges = List<(OneOfFew, OneOfFew)>()
  for corner in 0..8 {
    for axis in [1, 2, 4] { edges.push((corner, corner ^ axis)) }
  }

  check_cuts(web_of(8, edges))
}

fn check_cuts(whole: Web) {
  cutting = Cutting(whole).finished()
  var remaining = copy whole
  for made, cut in cutting.cuts {
    traffic = all_traffic(remaining)
    allowed = may_be_cut(whole, remaining)
    expect allowed.has(cut.link) and cut.routes.is_near(traffic[cut.link.a][cut.link.b], 1e-9)
    expect allowed.all(link => traffic[link.a][link.b] <= cut.routes + 1e-9)

    // The links are listed by the alphabet, which settles a tie.
    expect allowed.first_where(link => traffic[link.a][link.b] > cut.routes - 1e-9) == cut.link

    remaining.cut(cut.link)
    stage = cutting.stages.last_where(it => it.cuts_made <= made + 1) else never
    expect stage.circles.groups.sorted() == islands_of(remaining).groups
  }

  expect may_be_cut(whole, remaining).is_empty()
}

// The links in the pieces that still have two strangers in them.
fn may_be_cut(whole: Web, remaining: Web) -> List<Link> {
  pieces = islands_of(remaining)
  remaining.links().filter(link => {
    piece = pieces.groups[pieces.group_of[link.a]]
    piece.any(a => piece.any(b => a < b and not whole.knows(a, b)))
  })
}
