import ./fixtures { history_of }

test "only the days when the news said to go are trips" {
  history = history_of([(100, 50), (200, 0), (301, -91), (9000, none), (-5, 700), (none, 700)])
  tally = Tally.of(history.readings)
  expect tally == Tally { gained: 1, lost: 2, unjudged: 1, promised: 601, made: -41 }
  expect tally.trips() == 4
  expect tally.percent_gained() == 33
  expect tally.mean_promised() == 200 and tally.mean_made() == -14
}

test "with no judged trip there's no rate" {
  tally = Tally.of(history_of([(100, none)]).readings)
  expect tally.percent_gained() is none and tally.mean_made() is none
}

test "one loss in a thousand isn't 100%" {
  expect percent(999, 1000) == 99 and percent(1, 1000) == 1 and percent(2, 3) == 67
}

test "a mean or a rate that falls on a half rounds up" {
  tally = Tally.of(history_of([(1, -1), (2, -2)]).readings)
  expect tally.mean_promised() == 2 and tally.mean_made() == -1
  expect percent(1, 8) == 13 and percent(1, 200) == 1 and percent(199, 200) == 99
}
