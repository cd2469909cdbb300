import ./helpers/parties { OneOfFew, few, web_of }
import ./models/routes { all_traffic }
import ./web { everyone }

// In a line of four, the middle link joins two guests to two, and each end link one to three.
expect routes_by_link(web_of(4, [(0, 1), (1, 2), (2, 3)]), everyone(4))
  == [[3.0], [3.0, 4.0], [4.0, 3.0], [3.0]]

test "the counts match a list of every shortest route" (pairs: List<(OneOfFew, OneOfFew)>) {
  web = web_of(few, pairs)
  expected = all_traffic(web)
  for a, row in routes_by_link(web, everyone(few)) {
    for position, routes in row {
      expect routes.is_near(expected[a][web.friends[a][position]], 1e-9)
    }
  }
}
