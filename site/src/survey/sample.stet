// Six years of invented quotes, so that the page has something to show at first. The towns are
// real, but their prices, market days, measures and roads are all made up.
import random
import time

import ../rules/calendar { MarketDays, Weekday }
import ../rules/money { Charge, Kilos, Price, kilos_in_bag }
import ./editing
import ./survey { Entry, Measure, Road, Survey, Town }

const first_day = 18_628  // 1 January 2021
const last_day = 20_818   // 31 December 2026

// The country's price for a bag, every six months.
const trend = [
  2700.0, 2900.0, 3300.0, 5200.0, 5300.0, 5900.0, 4300.0, 3500.0, 3500.0, 4300.0, 3900.0, 4200.0,
  4000.0,
]

// `premium` is how far a town's bag usually is above the country's, and `swing` is how much it
// rises in the lean season, which is at its worst on the day of the year `peak`. `east` and `north`
// place the town, in kilometres.
table Place | title: Str | measure: Str | weight: Kilos | cess: Charge | premium: F64 | swing: F64
    | peak: F64 | east: F64 | north: F64 {
  kitale  | "Kitale"  | "bag" | 90   | 30 | -270.0 | 330.0 | 170.0 | 0.0   | 0.0
  kisumu  | "Kisumu"  | "tin" | 2    | 40 | -90.0  | 230.0 | 130.0 | -30.0 | -150.0
  nairobi | "Nairobi" | "kg"  | 1    | 70 | 130.0  | 120.0 | 180.0 | 240.0 | -300.0
  kitui   | "Kitui"   | "tin" | 2.25 | 40 | 90.0   | 150.0 | 330.0 | 400.0 | -320.0
  lodwar  | "Lodwar"  | "bag" | 50   | 50 | 400.0  | 330.0 | 110.0 | 80.0  | 480.0
}

table market_days_of(place: Place) -> List<Weekday> {
  :kitale  => [0, 3]
  :kisumu  => [1, 5]
  :nairobi => [0, 2, 4]
  :kitui   => [3, 6]
  :lodwar  => [2]
}

pub fn make_survey() -> Survey {
  measures = [
    Measure { name: "bag", usual_weight: 90 },
    Measure { name: "tin", usual_weight: 2.25 },
  ]
  var survey = Survey { towns: Place.all.map(make_town), measures, has_invented_quotes: true }
  for i, place in Place.all {
    if survey.weight(survey.towns[i], place.measure) != place.weight {
      editing.set_local_weight(edit survey, place.title, place.measure, place.weight)
    }

    for other in Place.all[..i] {
      editing.set_road(edit survey, place.title, other.title, road_between(place, other))
    }
  }

  survey
}

fn road_between(a: Place, b: Place) -> Road {
  tens_of_km = ((a.east - b.east).hypot(a.north - b.north) / 10.0).to_int_clamped(1, 100)
  Road {
    travel_days: 1 + tens_of_km / 40,
    haul_per_bag: 100 + 10 * tens_of_km,
    fare: 40 * tens_of_km,
  }
}

fn make_town(place: Place) -> Town {
  var rng = random.stream(2021, Int(place))
  market_days = MarketDays { weekdays: market_days_of(place) }
  var town = Town(place.title, :set(market_days))
  town.cess_per_bag = place.cess

  var shortage = 0.0, collector_returns = 0
  for day in first_day..=last_day {
    // A shortage comes suddenly, and fades as traders bring maize in. Kitale grows its own.
    shortage = 0.87 * shortage + 30.0 * rng.normal()
    if place != :kitale and rng.chance(0.013) { shortage += 400.0 + 800.0 * rng.float() }

    // A collector misses the odd market, and now and then several weeks of them.
    if rng.chance(0.0012) { collector_returns = day + rng.between(18, 45) }
    if not market_days.has(day) or day < collector_returns or rng.chance(0.04) { continue }

    price = quoted_price(place, usual_bag_price(place, F64(day - first_day)) + shortage)
    town.entries[time.Date.from_day_number(day)] = Entry { price, measure: place.measure }
  }

  town
}

fn usual_bag_price(place: Place, days_in: F64) -> F64 {
  half_years = days_in / 182.625
  before = half_years.floor().to_int_clamped(0, trend.size - 2)
  country = trend[before] + (trend[before + 1] - trend[before]) * (half_years - F64(before))
  country + place.premium + place.swing * ((days_in - place.peak) / 365.25 * 6.2832).cos()
}

// Traders ask a round figure for their own measure.
fn quoted_price(place: Place, bag_price: F64) -> Price {
  cents = bag_price * F64(place.weight.units) / F64(kilos_in_bag)
  step = if place.measure == "bag" { 2500 } else { 50 }
  Price.units((cents / F64(step)).round().to_int_clamped(1, 10_000) * step)
}
