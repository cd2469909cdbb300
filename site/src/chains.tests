import ./helpers/parties { OneOfFew, few, web_of }
import ./models/routes { all_distances, unreachable }

test "a chain takes the short way round" {
  web = web_of(6, [(0, 1), (1, 2), (2, 3), (3, 4), (4, 0)])
  expect shortest_chain(web, 0, 3) == [0, 4, 3]
  expect shortest_chain(web, 2, 2) == [2]
  expect shortest_chain(web, 0, 5) is none
}

test "every chain is as short as the plain model's" (pairs: List<(OneOfFew, OneOfFew)>) {
  web = web_of(few, pairs)
  for from, row in all_distances(web) {
    for to, steps in row {
      expect (shortest_chain(web, from, to).map(chain => chain.size - 1) else unreachable) == steps
    }
  }
}
