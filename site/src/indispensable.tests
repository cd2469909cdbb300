import ./helpers/parties { OneOfFew, few, web_of }
import ./models/routes { all_distances, unreachable }
import ./web { everyone }

fn marked(web: Web) -> List<Guest> {
  everyone(web.size()).filter(guest => is_indispensable(web, guest))
}

// A ring needs nobody, a line needs all but its ends, and two triangles need their shared corner.
expect marked(web_of(5, [(0, 1), (1, 2), (2, 3), (3, 0)])).is_empty()
expect marked(web_of(4, [(0, 1), (1, 2), (2, 3)])) == [1, 2]
expect marked(web_of(5, [(0, 1), (1, 2), (2, 0), (2, 3), (3, 4), (4, 2)])) == [2]

test "the plain model marks the same guests" (pairs: List<(OneOfFew, OneOfFew)>, guest: OneOfFew) {
  web = web_of(few, pairs)
  (before, after) = (all_distances(web), all_distances(web, absent: guest))
  others = everyone(few).filter(other => other != guest)
  expect is_indispensable(web, guest)
    == others.any(a => others.any(b => before[a][b] < unreachable and after[a][b] == unreachable))
}
