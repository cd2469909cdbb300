// A slow, plain model of the routes through a web, to compare the real searches with.
import ../web { Guest, Web }

pub const unreachable = 1000

// The Floyd-Warshall algorithm, which shares nothing with the page's searches.
pub fn all_distances(web: Web, absent: Guest? = none) -> List<List<Int>> {
  size = web.size()
  var steps = List.filled(size, List.filled(size, unreachable))
  for a in 0..size {
    steps[a][a] = 0
    for b in web.friends[a] {
      if a != absent and b != absent { steps[a][b] = 1 }
    }
  }

  for via in 0..size {
    for a in 0..size {
      for b in 0..size {
        steps[a][b] = min(steps[a][b], steps[a][via] + steps[via][b])
      }
    }
  }

  steps
}

// Lists every shortest route, and gives each link its share, by the link's two guests.
pub fn all_traffic(web: Web) -> List<List<F64>> {
  steps = all_distances(web)
  var traffic = List.filled(web.size(), List.filled(web.size(), 0.0))
  for from in 0..web.size() {
    for to in 0..from {
      routes = shortest_routes(web, steps, from, to)
      for route in routes {
        for i in 1..route.size {
          traffic[route[i - 1]][route[i]] += 1.0 / F64(routes.size)
          traffic[route[i]][route[i - 1]] += 1.0 / F64(routes.size)
        }
      }
    }
  }

  traffic
}

fn shortest_routes(web: Web, steps: [List<Int>], from: Guest, to: Guest) -> List<List<Guest>> {
  if from == to { return [[to]] }
  nearer = web.friends[to].filter(friend => steps[from][friend] == steps[from][to] - 1)
  nearer.flat_map(friend => shortest_routes(web, steps, from, friend)).map(route => route + [to])
}
