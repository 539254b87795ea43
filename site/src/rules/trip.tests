import ./calendar { Period }
import ./fixtures { route_with, two_bags }
import ./timeline { Step }

fn trip_on(route: Route, day: Day) -> Trip {
  route.trip(two_bags, day) else panic("the road is open")
}

test "a promise can turn into a loss" {
  trip = trip_on(route_with([(4, 3000)], [(5, 4000), (8, 3400)]), 6)
  expect (trip.arrives, trip.sells) == (7, 8)
  expect trip.is_opportunity()
  expect trip.promised?.gain == 1000
  expect trip.actual?.gain == -200
}

test "a farmer who arrives on a market day sells at the next one" {
  trip = trip_on(route_with([(4, 3000)], [(5, 4000), (8, 3400), (12, 3800)]), 7)
  expect (trip.arrives, trip.sells) == (8, 12)
  expect trip.actual?.gain == 600
}

test "a market day with no quote leaves the trip unjudged" {
  trip = trip_on(route_with([(4, 3000)], [(5, 4000), (7, 4000), (9, 4000), (12, 4000)]), 6)
  expect trip.is_opportunity() and trip.actual is none
}

test "what the home market does after departure doesn't count" {
  trip = trip_on(route_with([(4, 3000), (7, 9000)], [(5, 4000), (8, 4000)]), 6)
  expect trip.actual?.home_value == 6000
}

test "a stale quote at either end opens nothing" {
  stale_away = route_with([(11, 3000)], [(5, 9000)])
  expect trip_on(stale_away, 12).is_opportunity()
  expect trip_on(stale_away, 13).promised is none

  stale_home = route_with([(4, 3000)], [(8, 9000)])
  expect trip_on(stale_home, 11).is_opportunity()
  expect trip_on(stale_home, 12).promised is none
}

test "breaking even is no opportunity" {
  trip = trip_on(route_with([(4, 3000)], [(5, 3500)]), 6)
  expect trip.promised?.gain == 0 and not trip.is_opportunity()
}

test "towns with no quotes promise nothing" {
  trip = trip_on(route_with([], []), 40_000)
  expect trip.promised is none and trip.actual is none
}

test "a change on the way alters neither the promise nor the result" {
  steady = route_with([(4, 3000)], [(5, 4000), (8, 3400), (12, 3800)])
  route = Route {
    ..steady,
    travel_days: Timeline(1, [Step { day: 7, value: 0 }]),
    haul_per_bag: Timeline(300, [Step { day: 7, value: 400 }]),
  }

  expect trip_on(route, 6) == trip_on(steady, 6)
  trip = trip_on(route, 7)
  expect (trip.arrives, trip.sells) == (7, 8)
  expect trip.promised?.gain == 800 and trip.actual?.gain == -400
}

test "nobody leaves on a shut day, and a farmer who has left is held up" {
  open = route_with([(4, 3000)], [(5, 4000), (8, 3400), (12, 3800)])
  route = Route { ..open, closures: Closures([Period.between(7, 8)]) }
  expect route.trip(two_bags, 7) is none and route.trip(two_bags, 8) is none
  expect trip_on(route, 5) == trip_on(open, 5) and trip_on(route, 9) == trip_on(open, 9)

  trip = trip_on(route, 6)
  expect (trip.days_held_up, trip.arrives, trip.sells) == (2, 9, 12)
  expect trip.promised == trip_on(open, 6).promised and trip.actual?.gain == 600
}

test "a load waits for the next market that isn't shut, and a shut day's quote is still news" {
  open = route_with([(4, 3000), (11, 3000)], [(5, 4000), (8, 3400), (12, 3800), (15, 4100)])
  shut = Closures([Period.between(8, 8), Period.between(12, 14)])
  route = Route { ..open, away: Market(:set(open.away.days), shut, open.away.quotes) }
  trip = trip_on(route, 6)
  expect (trip.arrives, trip.sells) == (7, 15) and trip.missed_market == 8
  expect trip.actual?.gain == 1200
  expect trip_on(route, 9).promised?.gain == -200 and trip_on(route, 11).missed_market is none
}

// Leaving on the 6th arrives on the 7th, and the markets after that are the 8th, 12th and 15th.
test "a farmer expects to wait for just the closures that have begun when he leaves" {
  (shut, expected, spent): (List<(Day, Day)>, Int, Int) = each(
    ([], 2, 2),
    ([(1, 7)], 2, 2),
    ([(6, 8)], 6, 6),
    ([(7, 8)], 2, 6),
    ([(5, 8), (6, 12)], 9, 9),
    ([(5, 8), (7, 12)], 6, 9),
    ([(5, 8), (9, 12)], 6, 9),
  )
  open = route_with([], [])
  closures = Closures(shut.map(((first, last)) => Period.between(first, last)))
  trip = trip_on(Route { ..open, away: Market(:set(open.away.days), closures, []) }, 6)
  expect (trip.expected_nights, trip.nights) == (expected, spent)
}

test "a hold-up's nights are in the result, and not in the promise" {
  open = route_with([(4, 3000)], [(5, 4000), (8, 3400), (12, 3800)])
  shut = Route { ..open, closures: Closures([Period.between(7, 8)]) }
  farmer = Farmer { ..two_bags, night_cost: 100 }
  (usual, held_up) = (open.trip(farmer, 6), shut.trip(farmer, 6))
  expect usual?.promised?.gain == 800 and usual?.actual?.gain == -400
  expect held_up?.promised == usual?.promised
  expect held_up?.actual?.nights_away == 600 and held_up?.actual?.gain == 0
}
