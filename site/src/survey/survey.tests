// The whole way from a quote to a day's gains, against a plain model that works straight from what
// the analyst entered.
import ../rules/history { History, Reading }
import ../rules/trip { Farmer }
import ./sample

// Every weight in the sample divides 450 kg, so the model can work in whole cents.
table measures_in_five_bags(town: Str) -> Int {
  "Kitale"  => 5
  "Kisumu"  => 225
  "Nairobi" => 450
  "Kitui"   => 200
  else      => 9
}

fn value_on(town: Town, day: Int, bags: Int) -> Int? {
  entry = try town.entries.get(time.Date.from_day_number(day))
  (entry.price.units * measures_in_five_bags(town.name) * bags + 250) / 500
}

fn value_heard(town: Town, day: Int, delay: Int, farmer: Farmer) -> Int? {
  for age in delay..=farmer.shelf_life {
    if value_on(town, day - age, farmer.bags) is some(value) { return value }
  }

  none
}

fn plain_reading(home: Town, away: Town, road: Road, farmer: Farmer, day: Int) -> Reading {
  Road { travel_days: some(days), haul_per_bag: some(haul), fare: some(fare) } =
    road else panic("it's complete")
  given_up = value_heard(home, day, 0, farmer) else return Reading {}
  costs = given_up + farmer.bags * (haul + away.cess_per_bag) + fare

  var sells = day + days + 1
  while not away.market_days.weekdays.has(time.Date.from_day_number(sells).weekday() - 1) {
    sells += 1
  }

  Reading {
    promised: value_heard(away, day, farmer.news_delay, farmer).map(value => value - costs),
    actual: value_on(away, sells, farmer.bags).map(value => value - costs),
  }
}

test "every day of the sample matches a plain model" {
  survey = sample.make_survey()
  place = each(0..5)
  farmer = each(Farmer {}, Farmer { bags: 7, news_delay: 4, shelf_life: 5 })
  (home, away) = (survey.towns[place], survey.towns[(place + 2) % 5])
  (some(route), some(span)) = (survey.route(home, away), survey.span()) else panic("it's complete")

  history = History.of(route, farmer, span)
  road = survey.road(home.name, away.name)
  for day in span.first..=span.last {
    expect history.on(day) == plain_reading(home, away, road, farmer, day)
  }
}
