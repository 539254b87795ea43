// The whole way from a quote to a day's gains, against a plain model that works straight from what
// the analyst entered.
import ../rules/history { History, Reading }
import ../rules/trip { Farmer }
import ./sample

// Every weight in the sample divides 450 kg, so the model can work in whole cents.
table measures_in_five_bags(town: Str) -> Int {
  "Kitale"  => 5
  "Kisumu"  => 225
  "Nairobi" => 450
  "Narok"   => 450
  "Kitui"   => 200
  else      => 9
}

fn value_on(town: Town, day: Int, bags: Int) -> Int? {
  entry = try town.entries.get(time.Date.from_day_number(day))
  (entry.price.units * measures_in_five_bags(town.name) * bags + 250) / 500
}

fn value_heard(town: Town, day: Int, delay: Int, farmer: Farmer) -> Int? {
  for age in delay..=farmer.shelf_life {
    if value_on(town, day - age, farmer.bags) is some(value) { return value }
  }

  none
}

// The model goes back a day at a time, until it has found each figure.
fn figures_on(road: Road, day: Int) -> (Int, Int, Int) {
  var days: Days? = none, haul: Charge? = none, fare: Charge? = none
  for earlier in reverse (road.changes.keys().min()?.day_number() else day)..=day {
    change = road.changes.get(time.Date.from_day_number(earlier)) else continue
    days = days else change.travel_days
    haul = haul else change.haul_per_bag
    fare = fare else change.fare
  }

  (
    days else road.travel_days else panic("it's complete"),
    haul else road.haul_per_bag else panic("it's complete"),
    fare else road.fare else panic("it's complete"),
  )
}

fn is_in(closures: Set<Closure>, day: Int) -> Bool {
  closures.any(it => it.first <= time.Date.from_day_number(day) <= it.last)
}

fn begun_by(closures: Set<Closure>, day: Int) -> Set<Closure> {
  Set.of(closures.keys().filter(it => it.first <= time.Date.from_day_number(day)))
}

fn day_of_sale(
  away: Town,
  road_shut: Set<Closure>,
  market_shut: Set<Closure>,
  day: Int,
  days: Int,
) -> Int {
  var arrives = day
  for _ in 0..days {
    arrives += 1
    while is_in(road_shut, arrives) { arrives += 1 }
  }

  var sells = arrives + 1
  while not away.market_days.weekdays.has(time.Date.from_day_number(sells).weekday() - 1)
      or is_in(market_shut, sells) {
    sells += 1
  }

  sells
}

fn plain_reading(home: Town, away: Town, road: Road, farmer: Farmer, day: Int) -> Reading {
  if is_in(road.closures, day) { return Reading { is_shut: true } }
  (days, haul, fare) = figures_on(road, day)
  given_up = value_heard(home, day, 0, farmer) else return Reading {}
  costs = given_up + farmer.bags * (haul + away.cess_per_bag) + fare

  // The promise is for the same trip in a world where nothing shuts after he leaves.
  sells = day_of_sale(away, road.closures, away.closures, day, days)
  expected =
    day_of_sale(away, begun_by(road.closures, day), begun_by(away.closures, day), day, days)
  Reading {
    promised: value_heard(away, day, farmer.news_delay, farmer)
      .map(value => value - costs - (expected - day) * farmer.night_cost),
    actual: value_on(away, sells, farmer.bags)
      .map(value => value - costs - (sells - day) * farmer.night_cost),
  }
}

test "every day of the sample matches a plain model" {
  survey = sample.make_survey()
  place = each(0..5)
  farmer =
    each(Farmer {}, Farmer { bags: 7, news_delay: 4, shelf_life: 5 }, Farmer { night_cost: 500 })
  (home, away) = (survey.towns[place], survey.towns[(place + 2) % 5])
  (some(route), some(span)) = (survey.route(home, away), survey.span()) else panic("it's complete")

  history = History.of(route, farmer, span)
  road = survey.road(home.name, away.name)
  for day in span.first..=span.last {
    expect history.on(day) == plain_reading(home, away, road, farmer, day)
  }
}

// A day in June 2026, or in the week before or after it.
type DayOfJune = Int where -6 <= it <= 37

fn date_in_june(day: DayOfJune) -> QuoteDate { time.Date.from_day_number(20_604 + day) }

// The towns are quoted daily, at prices that show which day's quote was used.
fn quoted_all_june(name: Str, base: Int, closures: Set<Closure> = Set()) -> Town {
  var town = Town { name, market_days: MarketDays { weekdays: [1, 4] }, cess_per_bag: 40, closures }
  for day in 1..=30 {
    town.entries[date_in_june(day)] = Entry { price: Price.units(base + 10 * day), measure: "kg" }
  }

  town
}

type FewDays = Int where 0 <= it <= 5

fn closures_of(drawn: [(DayOfJune, FewDays)]) -> Set<Closure> {
  Set.of(drawn.map(((day, more)) => Closure {
    first: date_in_june(day),
    last: date_in_june(min(day + more, 37)),
  }))
}

test "changes and closures match the plain model, from either end" (
  changes: List<(DayOfJune, FewDays?, Charge?, Charge?)>,
  road_shut: List<(DayOfJune, FewDays)>,
  market_shut: List<(DayOfJune, FewDays)>,
  night_cost: Charge,
) {
  var road = Road {
    travel_days: 2,
    haul_per_bag: 400,
    fare: 1000,
    closures: closures_of(road_shut),
  }

  for (day, days, haul_per_bag, fare) in changes {
    if days is none and haul_per_bag is none and fare is none { continue }
    travel_days = days.map(it => Days(it))
    road.changes[date_in_june(day)] = Change { travel_days, haul_per_bag, fare }
  }

  towns = [
    quoted_all_june("Nairobi", 3000),
    quoted_all_june("Narok", 4000, closures: closures_of(market_shut)),
  ]
  var survey = Survey { towns }
  survey.roads[("Nairobi", "Narok")] = road
  for (home, away) in [(towns[0], towns[1]), (towns[1], towns[0])] {
    (some(route), some(span)) =
      (survey.route(home, away), survey.span()) else panic("it's complete")
    for farmer in [Farmer {}, Farmer { night_cost }] {
      history = History.of(route, farmer, span)
      for day in span.first..=span.last {
        expect history.on(day) == plain_reading(home, away, road, farmer, day)
      }
    }
  }
}

test "a road needs all three of its own figures, whatever its changes give" {
  var road = Road { travel_days: 2, haul_per_bag: 400 }
  road.changes[date_in_june(-6)] = Change { travel_days: 1, haul_per_bag: 300, fare: 500 }
  var survey = Survey { towns: [quoted_all_june("Nairobi", 3000), quoted_all_june("Narok", 4000)] }
  survey.roads[("Nairobi", "Narok")] = road
  expect survey.route(survey.towns[0], survey.towns[1]) is none
}
