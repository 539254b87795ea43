import ./fixtures { history_of, route_with, two_bags }

test "a stretch opens when the news is heard, and closes when it goes stale" {
  route = route_with([(4, 3000), (11, 3000)], [(5, 4000)])
  history = History.of(route, two_bags, Period.between(4, 20))
  expect history.stretches() == [Period.between(6, 12)]
}

test "stretches may be one day long, and may reach either end" {
  history = history_of([(5, none), (0, 9), (1, none), (2, none), (none, 9), (7, none)])
  expect history.stretches().map(it => (it.first, it.last)) == [(100, 100), (102, 103), (105, 105)]
  expect history_of([]).stretches().is_empty()
}

test "nothing is known outside the history" {
  readings = history_of([(5, 6)]).during(Period.between(99, 101))
  expect readings == [Reading {}, Reading { promised: 5, actual: 6 }, Reading {}]
}
