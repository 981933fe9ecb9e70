fn ranks(teams: List<List<Int>>) -> List<Int> {
  scores = teams.map(hours => score(hours.map(hour => Moment.epoch() + 1h * hour)))
  scores.map(own => rank(own, scores))
}

test "more solves beat earlier ones" { expect ranks([[1], [], [8, 9]]) == [2, 3, 1] }

test "a tie goes to the team that reached its total first, however it began" {
  expect ranks([[9, 1], [7, 8], [2, 10]]) == [2, 1, 3]
}

test "teams that are level share a rank" {
  expect ranks([[1], [2], [2], [], []]) == [1, 2, 2, 4, 4]
}
