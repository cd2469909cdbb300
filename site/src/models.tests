// Small webs for the tests, and slow, plain answers about them to compare the real ones with.
import ./party { Party }
import ./web { Guest, Web }

// There are few enough guests that generated friendships often meet.
pub const few = 9
pub type OneOfFew = Size where it < few

pub fn web_of(size: Size, pairs: [(OneOfFew, OneOfFew)]) -> Web {
  var party = Party()
  for guest in 0..size { _ = party.invite("{guest}") }
  for (a, b) in pairs { party.befriend("{a}", "{b}") }
  Web(party, party.names())
}

pub const unreachable = 1000

// The Floyd-Warshall algorithm, which shares nothing with the page's searches.
pub fn all_distances(web: Web, absent: Guest? = none) -> List<List<Int>> {
  size = web.size()
  var steps = List.filled(size, List.filled(size, unreachable))
  for a in 0..size {
    steps[a][a] = 0
    for b in web.friends[a] {
      if a != absent and b != absent { steps[a][b] = 1 }
    }
  }

  for via in 0..size {
    for a in 0..size {
      for b in 0..size {
        steps[a][b] = min(steps[a][b], steps[a][via] + steps[via][b])
      }
    }
  }

  steps
}
