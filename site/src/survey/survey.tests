// The whole way from a quote to a day's gains, against a plain model that works straight from what
// the analyst entered.
import ../june { date_in_june }
import ../rules/chances { Chance }
import ../rules/history { History, Reading }
import ../rules/trip { Farmer }
import ./destinations { destinations_from }
import ./editing { Report }
import ./sample

// Every weight in the sample divides 450 kg, so the model can work in whole cents.
table measures_in_five_bags(town: Str) -> Int {
  "Kitale"  => 5
  "Kisumu"  => 225
  "Nairobi" => 450
  "Narok"   => 450
  "Kitui"   => 200
  else      => 9
}

fn value_on(town: Town, day: Int, bags: Int) -> Int? {
  entry = try town.entries.get(time.Date.from_day_number(day))
  (entry.price.units * measures_in_five_bags(town.name) * bags + 250) / 500
}

fn value_heard(town: Town, day: Int, delay: Int, farmer: Farmer) -> Int? {
  for age in delay..=farmer.shelf_life {
    if value_on(town, day - age, farmer.bags) is some(value) { return value }
  }

  none
}

// The model goes back a day at a time, until it has found each figure.
fn figures_on(road: Road, day: Int) -> (Int, Int, Int) {
  var days: Days? = none, haul: Charge? = none, fare: Charge? = none
  for earlier in reverse (road.changes.keys().min()?.day_number() else day)..=day {
    change = road.changes.get(time.Date.from_day_number(earlier)) else continue
    days = days else change.travel_days
    haul = haul else change.haul_per_bag
    fare = fare else change.fare
  }

  (
    days else road.travel_days else panic("it's complete"),
    haul else road.haul_per_bag else panic("it's complete"),
    fare else road.fare else panic("it's complete"),
  )
}

fn is_in(closures: Set<Closure>, day: Int) -> Bool {
  closures.any(it => it.first <= time.Date.from_day_number(day) <= it.last)
}

fn begun_by(closures: Set<Closure>, day: Int) -> Set<Closure> {
  Set.of(closures.keys().filter(it => it.first <= time.Date.from_day_number(day)))
}

// The weekdays on which a town is thought to sell, by someone who has its quotes up to `last`.
fn weekdays_known(town: Town, last: Int) -> List<Int> {
  if not town.has_guessed_days { return town.set_or_stand_in_days.weekdays.map(it => Int(it)) }
  known = town.entries.keys().filter(date => date.day_number() <= last)
  counts = List.filled_by(7, weekday => known.count(date => date.weekday() - 1 == weekday))
  List.filled_by(7, it => Int(it)).filter(weekday => counts.all(it => 4 * counts[weekday] >= it))
}

fn day_of_sale(
  weekdays: [Int],
  road_shut: Set<Closure>,
  market_shut: Set<Closure>,
  day: Int,
  days: Int,
) -> Int {
  var arrives = day
  for _ in 0..days {
    arrives += 1
    while is_in(road_shut, arrives) { arrives += 1 }
  }

  var sells = arrives + 1
  while not weekdays.has(time.Date.from_day_number(sells).weekday() - 1)
      or is_in(market_shut, sells) {
    sells += 1
  }

  sells
}

fn plain_reading(home: Town, away: Town, road: Road, farmer: Farmer, day: Int) -> Reading {
  if is_in(road.closures, day) { return Reading { is_shut: true } }
  (days, haul, fare) = figures_on(road, day)
  given_up = value_heard(home, day, 0, farmer) else return Reading {}
  costs = given_up + farmer.bags * (haul + away.cess_per_bag) + fare

  // The promise is for the same trip in a world where nothing shuts after he leaves, and there are
  // just the quotes that he has heard.
  held = weekdays_known(away, Int.max_value())
  heard = weekdays_known(away, day - farmer.news_delay)
  sells = day_of_sale(held, road.closures, away.closures, day, days)
  expected =
    day_of_sale(heard, begun_by(road.closures, day), begun_by(away.closures, day), day, days)
  Reading {
    promised: value_heard(away, day, farmer.news_delay, farmer)
      .map(value => value - costs - (expected - day) * farmer.night_cost),
    actual: value_on(away, sells, farmer.bags)
      .map(value => value - costs - (sells - day) * farmer.night_cost),
  }
}

test "every day of the sample matches a plain model" {
  survey = sample.make_survey()
  place = each(0..5)
  farmer =
    each(Farmer {}, Farmer { bags: 7, news_delay: 4, shelf_life: 5 }, Farmer { night_cost: 500 })
  (home, away) = (survey.towns[place], survey.towns[(place + 2) % 5])
  (some(route), some(span)) = (survey.route(home, away), survey.span()) else panic("it's complete")

  history = History.of(route, farmer, span)
  road = survey.road(home.name, away.name)
  for day in span.first..=span.last {
    expect history.on(day) == plain_reading(home, away, road, farmer, day)
  }
}

// A day in June 2026, or in the week before or after it.
type DayOfJune = Int where -6 <= it <= 37

// The towns are quoted daily, at prices that show which day's quote was used.
fn quoted_all_june(name: Str, base: Int, closures: Set<Closure> = Set()) -> Town {
  var town = Town {
    ..Town(name, :set(MarketDays { weekdays: [1, 4] })),
    cess_per_bag: 40,
    closures,
  }

  for day in 1..=30 {
    town.entries[date_in_june(day)] = Entry { price: Price.units(base + 10 * day), measure: "kg" }
  }

  town
}

type FewDays = Int where 0 <= it <= 5

fn closures_of(drawn: [(DayOfJune, FewDays)]) -> Set<Closure> {
  Set.of(drawn.map(((day, more)) => Closure {
    first: date_in_june(day),
    last: date_in_june(min(day + more, 37)),
  }))
}

test "changes and closures match the plain model, from either end" (
  changes: List<(DayOfJune, FewDays?, Charge?, Charge?)>,
  road_shut: List<(DayOfJune, FewDays)>,
  market_shut: List<(DayOfJune, FewDays)>,
  night_cost: Charge,
) {
  var road = Road {
    travel_days: 2,
    haul_per_bag: 400,
    fare: 1000,
    closures: closures_of(road_shut),
  }

  for (day, days, haul_per_bag, fare) in changes {
    if days is none and haul_per_bag is none and fare is none { continue }
    travel_days = days.map(it => Days(it))
    road.changes[date_in_june(day)] = Change { travel_days, haul_per_bag, fare }
  }

  towns = [
    quoted_all_june("Nairobi", 3000),
    quoted_all_june("Narok", 4000, closures: closures_of(market_shut)),
  ]
  var survey = Survey { towns }
  survey.roads[("Nairobi", "Narok")] = road
  for (home, away) in [(towns[0], towns[1]), (towns[1], towns[0])] {
    (some(route), some(span)) =
      (survey.route(home, away), survey.span()) else panic("it's complete")
    for farmer in [Farmer {}, Farmer { night_cost }] {
      history = History.of(route, farmer, span)
      for day in span.first..=span.last {
        expect history.on(day) == plain_reading(home, away, road, farmer, day)
      }
    }
  }
}

// Nairobi is home, and Narok's market days are guessed from quotes on the given days.
fn with_narok_quoted(days: [DayOfJune]) -> Survey {
  var survey = Survey { towns: [quoted_all_june("Nairobi", 3000)] }
  add_to_narok(edit survey, days + [1], "kg")
  survey.roads[("Nairobi", "Narok")] = Road { travel_days: 2, haul_per_bag: 400, fare: 1000 }
  survey
}

fn add_to_narok(edit survey: Survey, days: [DayOfJune], measure: Str) {
  editing.add_reports(edit survey, days.map(day => Report {
    date: date_in_june(day),
    town: "Narok",
    price: Price.units(4000 + 10 * day),
    measure,
  }))
}

fn route_to_narok(survey: Survey) -> Route {
  survey.route(survey.towns[0], survey.towns[1]) else panic("it's complete")
}

test "guessed market days match the plain model" (
  days: List<DayOfJune>,
  market_shut: List<(DayOfJune, FewDays)>,
  news_delay: FewDays,
) {
  var survey = with_narok_quoted(days)
  survey.towns[1].closures = closures_of(market_shut)
  farmer = Farmer { news_delay, night_cost: 300 }
  span = survey.span() else panic("it has quotes")
  history = History.of(route_to_narok(survey), farmer, span)
  road = survey.road("Nairobi", "Narok")
  for day in span.first..=span.last {
    expect history.on(day) == plain_reading(survey.towns[0], survey.towns[1], road, farmer, day)
  }
}

test "adding or removing a quote alters no promise from before it's heard" (
  days: List<DayOfJune>,
  edited: DayOfJune,
  news_delay: FewDays,
) {
  var survey = with_narok_quoted(days)
  before = route_to_narok(survey)
  date = date_in_june(edited)
  if survey.has_quote("Narok", date) {
    editing.remove_quote(edit survey, "Narok", date)
  } else {
    add_to_narok(edit survey, [edited], "kg")
  }

  after = route_to_narok(survey)
  farmer = Farmer { news_delay, night_cost: 300 }
  for day in date_in_june(1).day_number()..date.day_number() + news_delay {
    expect after.trip(farmer, day)?.promised == before.trip(farmer, day)?.promised
  }
}

// The days that are studied, and each day's gains and every chance, from each end of the road.
fn findings_of(survey: Survey) -> List<(History, List<Chance>)> {
  span = survey.span() else panic("it has quotes")
  survey.towns
    .flat_map(home => destinations_from(home, survey, Farmer { night_cost: 300 }, span))
    .map(to => (to.history, to.chances))
}

test "quotes count just while they have a weight" (days: List<DayOfJune>, more: List<DayOfJune>) {
  without = with_narok_quoted(days)
  added = more.filter(day => not without.has_quote("Narok", date_in_june(day)))
  var survey = copy without
  add_to_narok(edit survey, added, "debe")
  expect findings_of(survey) == findings_of(without)

  editing.set_local_weight(edit survey, "Narok", "debe", 1)
  expect findings_of(survey) == findings_of(with_narok_quoted(days + added))
  editing.set_local_weight(edit survey, "Narok", "debe", none)
  expect findings_of(survey) == findings_of(without)
}

test "a road needs all three of its own figures, whatever its changes give" {
  var road = Road { travel_days: 2, haul_per_bag: 400 }
  road.changes[date_in_june(-6)] = Change { travel_days: 1, haul_per_bag: 300, fare: 500 }
  var survey = Survey { towns: [quoted_all_june("Nairobi", 3000), quoted_all_june("Narok", 4000)] }
  survey.roads[("Nairobi", "Narok")] = road
  expect survey.route(survey.towns[0], survey.towns[1]) is none
}
