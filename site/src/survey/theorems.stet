// What's proved of every survey, from what the analyst entered to a trip's books. Each rule is its
// `require` and `claim` lines, and the lines after those are only the proof. The words that the
// rules are stated in are defined at the end, and the lemmas are in lemmas.stet.
part of survey

// No farmer is sent out unless the analyst entered a fresh, weighed quote for each town, and a
// kilogram really was dearer away than at home.
pub proof fn a_chance_is_never_invented(
  survey: Survey,
  home: Town,
  away: Town,
  farmer: Farmer,
  day: Day,
) {
  claim if survey.route(home, away) returns some(route)
      and route.trip(farmer, day) is some(trip)
      and trip.is_opportunity() {
    any at_home, here in home.entries {
      any when_away, there in away.entries {
        day - farmer.shelf_life <= at_home.day_number() <= day
          and day - farmer.shelf_life <= when_away.day_number() <= day - farmer.news_delay
          and survey.weight(home, here.measure) is some(here_kilos)
          and survey.weight(away, there.measure) is some(there_kilos)
          and there.price.units * here_kilos.units > here.price.units * there_kilos.units
      }
    }
  }

  route = survey.route(home, away) else return
  trip = route.trip(farmer, day) else return
  (:fresh(low), :fresh(high)) = (trip.home_news, trip.away_news) else return
  if not trip.is_opportunity() { return }

  // If a kilogram were no dearer away, the rounded load would be worth no more there either.
  if high.price.units * low.weight.units <= low.price.units * high.weight.units {
    money.rounding_opens_no_gap(farmer.bags, (high.price, high.weight), (low.price, low.weight))
  }

  prove high.price.units * low.weight.units > low.price.units * high.weight.units
  prove any date, entry in home.entries { survey.is_quote_for(low, home, date, entry) }
  prove any date, entry in away.entries { survey.is_quote_for(high, away, date, entry) }
}

// No trip leaves on a day that the analyst entered as shut for its road, or sells on one that was
// entered as shut for its market. Any other day has its trip.
pub proof fn no_trip_uses_what_is_shut(
  survey: Survey,
  home: Town,
  away: Town,
  farmer: Farmer,
  day: Day,
) {
  claim if survey.route(home, away) returns some(route) {
    (route.trip(farmer, day) is none) == is_shut(survey.road(home.name, away.name).closures, day)
  }

  claim if survey.route(home, away) returns some(route) and route.trip(farmer, day) is some(trip) {
    not is_shut(away.closures, trip.sells)
  }
}

// If a farmer knows the market days, as he does those that were set by hand, his promise bears
// every night until the sale, unless a closure begins while he's away.
pub proof fn only_a_later_closure_adds_nights(
  survey: Survey,
  home: Town,
  away: Town,
  farmer: Farmer,
  day: Day,
) {
  claim if survey.route(home, away) returns some(route)
      and route.trip(farmer, day) is some(trip)
      and (not away.has_guessed_days
        or route.away.days_known_by(day - farmer.news_delay) == route.away.days)
      and none_begins(survey.road(home.name, away.name).closures, day, trip.arrives)
      and none_begins(away.closures, day, trip.sells) {
    trip.expected_nights == trip.sells - day
  }

  route = survey.route(home, away) else return
  trip = route.trip(farmer, day) else return
  if route.away.days_known_by(day - farmer.news_delay) != route.away.days { return }
  road_shut = survey.road(home.name, away.name).closures
  if not none_begins(road_shut, day, trip.arrives) { return }
  if not none_begins(away.closures, day, trip.sells) { return }

  // He isn't held up, and the market is held on the day that he expected.
  prove not is_shut(road_shut, day)
  prove every it in day + 1..=trip.arrives { not route.closures.has(it) }
  prove every it in route.closures.periods { route.closures.has(it.first) }
  spec expected = day + trip.expected_nights
  prove not is_shut(away.closures, expected)
}

// Whatever is done to the quotes that a farmer hasn't heard, whatever changes or closures begin on
// the road or in the far market after he leaves, and whenever the home market is shut, the promise
// stays the same. While nights are free, it does whenever the far market is held or shut too.
pub proof fn nothing_later_alters_a_promise(
  before: Survey,
  home: Town,
  away: Town,
  after: Survey,
  new_home: Town,
  new_away: Town,
  farmer: Farmer,
  day: Day,
) {
  require have_same_weighed_quotes(before, home, after, new_home, day)
  require have_same_weighed_quotes(before, away, after, new_away, day - farmer.news_delay)
  require before.road(home.name, away.name)
    .agrees_until(after.road(new_home.name, new_away.name), day)
  require away.cess_per_bag == new_away.cess_per_bag
  require farmer.night_cost == 0
    or (have_same_begun(away.closures, new_away.closures, day)
      and have_same_set_days(away, new_away))
  claim if before.route(home, away) returns some(one)
      and after.route(new_home, new_away) returns some(other) {
    one.trip(farmer, day)?.promised == other.trip(farmer, day)?.promised
  }

  one = before.route(home, away) else return
  other = after.route(new_home, new_away) else return
  (road, new_road) = (before.road(home.name, away.name), after.road(new_home.name, new_away.name))
  road.same_figure(
    new_road,
    day,
    one.haul_per_bag.on(day),
    other.haul_per_bag.on(day),
    road.haul_per_bag,
    it => it.haul_per_bag,
  )
  road.same_figure(new_road, day, one.fare.on(day), other.fare.on(day), road.fare, it => it.fare)
  road.same_figure(
    new_road,
    day,
    one.travel_days.on(day),
    other.travel_days.on(day),
    road.travel_days,
    it => it.travel_days,
  )
  prove is_shut(road.closures, day) == is_shut(new_road.closures, day)
  markets_agree(before, home, after, new_home, day)
  markets_agree(before, away, after, new_away, day - farmer.news_delay)
  if farmer.night_cost != 0 {
    same_known_end(
      away.closures,
      new_away.closures,
      one.away.closures.shut_until(day),
      other.away.closures.shut_until(day),
      day,
    )
  }

  trip.no_hindsight(one, other, farmer, day)
}

// Whatever is done to the quotes that have no weight, every day's promise and result stay the same.
pub proof fn a_quote_with_no_weight_alters_no_gain(
  before: Survey,
  home: Town,
  away: Town,
  after: Survey,
  new_home: Town,
  new_away: Town,
  farmer: Farmer,
  day: Day,
) {
  require every last: Day {
    have_same_weighed_quotes(before, home, after, new_home, last)
  }

  require every last: Day {
    have_same_weighed_quotes(before, away, after, new_away, last)
  }

  require identical(before.road(home.name, away.name), after.road(new_home.name, new_away.name))
  require identical((away.cess_per_bag, away.closures), (new_away.cess_per_bag, new_away.closures))
  require have_same_set_days(away, new_away)
  claim if before.route(home, away) returns some(one)
      and after.route(new_home, new_away) returns some(other) {
    one.trip(farmer, day)?.promised == other.trip(farmer, day)?.promised
      and one.trip(farmer, day)?.actual == other.trip(farmer, day)?.actual
  }

  one = before.route(home, away) else return
  other = after.route(new_home, new_away) else return
  prove every last: Day { market.agree_until(one.home, other.home, last) } by {
    markets_agree(before, home, after, new_home, last)
  }

  prove every last: Day { market.agree_until(one.away, other.away, last) } by {
    markets_agree(before, away, after, new_away, last)
  }

  market.same_quotes(one.home, other.home)
  market.same_quotes(one.away, other.away)
  same_known_end(
    away.closures,
    new_away.closures,
    one.away.closures.shut_until(day),
    other.away.closures.shut_until(day),
    day,
  )
  trip.same_quotes_give_the_same_gains(one, other, farmer, day)
}

// No other pair of towns shares a road's figures.
pub proof fn a_road_joins_just_its_two_towns(a: Str, b: Str, c: Str, d: Str) {
  claim (road_key(a, b) == road_key(c, d)) == ((a == c and b == d) or (a == d and b == c))
}

spec fn none_begins(entered: Set<Closure>, after: Day, last: Day) -> Bool {
  every it in entered { not (after < it.first.day_number() <= last) }
}

// Whether two roads differ only by changes and closures that begin after `day`.
spec fn Road.agrees_until(self, other: Road, day: Day) -> Bool {
  (@travel_days, @haul_per_bag, @fare) == (other.travel_days, other.haul_per_bag, other.fare)
    and (every date: SurveyDate {
      date.day_number() > day or @changes.get(date) == other.changes.get(date)
    })
    and have_same_begun(@closures, other.closures, day)
}

spec fn have_same_begun(a: Set<Closure>, b: Set<Closure>, day: Day) -> Bool {
  every it: Closure { it.first.day_number() > day or a.has(it) == b.has(it) }
}

// Whether two versions of a town have the same weighed quotes up to the end of `day`.
spec fn have_same_weighed_quotes(
  before: Survey,
  town: Town,
  after: Survey,
  new: Town,
  day: Int,
) -> Bool {
  every date: SurveyDate {
    date.day_number() > day
      or before.weighed_quote_on(town, date) == after.weighed_quote_on(new, date)
  }
}

spec fn Survey.weighed_quote_on(self, town: Town, date: SurveyDate) -> Quote? {
  if town.entries.get(date) is some(entry) { @convert(town, date, entry) } else { none }
}

// Days that are guessed may differ, since they follow quotes that the farmer hasn't heard.
spec fn have_same_set_days(town: Town, new: Town) -> Bool {
  town.has_guessed_days == new.has_guessed_days
    and (town.has_guessed_days or town.set_or_stand_in_days == new.set_or_stand_in_days)
}
