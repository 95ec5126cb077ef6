fn paired(take partners: List<Size?>, distances: List<List<Size?>>) -> List<Size?> {
  pair_up(edit partners, distances, distances[0].size)
  partners
}

test "the closest pair gives way to a better pairing overall" {
  expect paired([none, none], [[300, 600], [0, 300]]) == [0, 1]
}

test "a stroke moves over so that another isn't left out" {
  expect paired([none, none], [[100, 200], [200, none]]) == [1, 0]
}

test "strokes that are far apart are still paired, with the closest" {
  expect paired([none], [[2000, 1500, none]]) == [1]
}

test "a stroke that fits two goes to the closer" {
  expect paired([none, none], [[700], [100]]) == [none, 0]
}

test "earlier pairs are kept" { expect paired([1, none], [[0, 900], [900, 0]]) == [1, 0] }

test "nothing is paired if nothing was drawn" { expect paired([none], [[]]) == [none] }

test "the most pairs are found however far apart they are, and none that's forbidden" {
  expect most_pairs([[0, 3300, none], [3300, none, none], [none, none, none]], 3)
    == [(0, 1), (1, 0)]
}
