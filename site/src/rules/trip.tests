import ./fixtures { route_with, two_bags }
import ./timeline { Step }

test "a promise can turn into a loss" {
  trip = route_with([(4, 3000)], [(5, 4000), (8, 3400)]).trip(two_bags, 6)
  expect (trip.arrives, trip.sells) == (7, 8)
  expect trip.is_opportunity()
  expect trip.promised?.gain == 1000
  expect trip.actual?.gain == -200
}

test "a farmer who arrives on a market day sells at the next one" {
  trip = route_with([(4, 3000)], [(5, 4000), (8, 3400), (12, 3800)]).trip(two_bags, 7)
  expect (trip.arrives, trip.sells) == (8, 12)
  expect trip.actual?.gain == 600
}

test "a market day with no quote leaves the trip unjudged" {
  trip = route_with([(4, 3000)], [(5, 4000), (7, 4000), (9, 4000), (12, 4000)]).trip(two_bags, 6)
  expect trip.is_opportunity() and trip.actual is none
}

test "what the home market does after departure doesn't count" {
  trip = route_with([(4, 3000), (7, 9000)], [(5, 4000), (8, 4000)]).trip(two_bags, 6)
  expect trip.actual?.home_value == 6000
}

test "a stale quote at either end opens nothing" {
  stale_away = route_with([(11, 3000)], [(5, 9000)])
  expect stale_away.trip(two_bags, 12).is_opportunity()
  expect stale_away.trip(two_bags, 13).promised is none

  stale_home = route_with([(4, 3000)], [(8, 9000)])
  expect stale_home.trip(two_bags, 11).is_opportunity()
  expect stale_home.trip(two_bags, 12).promised is none
}

test "breaking even is no opportunity" {
  trip = route_with([(4, 3000)], [(5, 3500)]).trip(two_bags, 6)
  expect trip.promised?.gain == 0 and not trip.is_opportunity()
}

test "towns with no quotes promise nothing" {
  trip = route_with([], []).trip(two_bags, 40_000)
  expect trip.promised is none and trip.actual is none
}

test "a change on the way alters neither the promise nor the result" {
  steady = route_with([(4, 3000)], [(5, 4000), (8, 3400), (12, 3800)])
  route = Route {
    ..steady,
    travel_days: Timeline(1, [Step { day: 7, value: 0 }]),
    haul_per_bag: Timeline(300, [Step { day: 7, value: 400 }]),
  }

  expect route.trip(two_bags, 6) == steady.trip(two_bags, 6)
  trip = route.trip(two_bags, 7)
  expect (trip.arrives, trip.sells) == (7, 8)
  expect trip.promised?.gain == 800 and trip.actual?.gain == -400
}
