// How many shortest routes run along each link, by Brandes's algorithm. Each pair of guests has one
// route in all, so if three ways between them are equally short, each counts as a third.
import ./web { Guest, Web }

// The result has the shape of `web.friends`. `members` has to be made of whole islands.
pub fn routes_by_link(web: Web, members: [Guest]) -> List<List<F64>> {
  var routes = web.friends.map(friends => List.filled(friends.size, 0.0))
  for origin in members { add_routes_from(web, origin, edit routes) }
  routes
}

// A route is seen from both its ends, and crosses a link in a different direction each time. So
// each direction of a link ends up with the link's whole count.
fn add_routes_from(web: Web, origin: Guest, edit routes: List<List<F64>>) {
  Survey { nearest_first, steps, ways } = survey_from(web, origin)
  var passing = List.filled(web.size(), 0.0)
  for guest in reverse nearest_first {
    for position, friend in web.friends[guest] {
      if steps[friend] != steps[guest] + 1 { continue }
      share = ways[guest] / ways[friend] * (1.0 + passing[friend])
      routes[guest][position] += share
      passing[guest] += share
    }
  }
}

// `ways` counts the shortest ways to each guest, so it's 0 for one who hasn't been reached.
data Survey { nearest_first: List<Guest>, steps: List<Int>, ways: List<F64> }

fn survey_from(web: Web, origin: Guest) -> Survey {
  var steps = List.filled(web.size(), 0), ways = List.filled(web.size(), 0.0)
  var nearest_first: List<Guest> = [origin], visited = 0
  ways[origin] = 1.0
  while visited < nearest_first.size {
    guest = nearest_first[visited]
    visited += 1
    for friend in web.friends[guest] {
      if ways[friend] == 0.0 {
        steps[friend] = steps[guest] + 1
        nearest_first.push(friend)
      }

      if steps[friend] == steps[guest] + 1 { ways[friend] += ways[guest] }
    }
  }

  Survey { nearest_first, steps, ways }
}
