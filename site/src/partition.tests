import ./helpers/parties { web_of }

expect islands_of(web_of(0, [])).count() == 0

test "islands are the groups that chains join, and one can be split" {
  islands = islands_of(web_of(6, [(0, 3), (3, 5), (1, 4)]))
  expect islands.groups == [[0, 3, 5], [1, 4], [2]]
  expect islands.with_group([0]).groups == [[3, 5], [1, 4], [2], [0]]
}
