// All that the analyst has entered: the towns and their quotes, the measures and the roads.
import json { Json }
import time
import unicode

import ../rules/calendar { Day, MarketDays, Period, weekday_of }
import ../rules/closures { Closures }
import ../rules/market { Market, Quote, Schedule }
import ../rules/money { Charge, Kilos, Price }
import ../rules/timeline { Step, Timeline }
import ../rules/trip { Days, Farmer, Route }

part market_days

// The one measure that weighs the same everywhere, and so isn't among a survey's `measures`.
pub const kilogram = "kg"

// The chart has every day from the first quote to the last, so a mistyped century is refused.
pub type QuoteDate = time.Date where 1970 <= it.year <= 2099, "Enter a date from 1970 to 2099."

// The days from `first` to `last`, both included, when a road or a market is shut.
pub data Closure is Json { first: QuoteDate, last: QuoteDate } where first <= last

pub fn Closure.period(self) -> Period {
  Period { first: @first.day_number(), last: @last.day_number() }
}

fn merged(entered: Set<Closure>) -> Closures {
  claim every day: Day { result.has(day) == is_shut(entered, day) }
  claim every day: Day { is_known_end(result.shut_until(day), entered, day) }

  Closures(entered.keys().map(closure => closure.period()))
}

spec fn is_shut(entered: Set<Closure>, day: Int) -> Bool {
  any closure in entered {
    closure.first.day_number() <= day <= closure.last.day_number()
  }
}

// Whether `last` is the last day of the closures that have begun by `today`, or else is `today`.
spec fn is_known_end(last: Int, entered: Set<Closure>, today: Int) -> Bool {
  last >= today
    and (every it in entered {
      it.first.day_number() > today or it.last.day_number() <= last
    })
    and (last == today or any it in entered {
      it.first.day_number() <= today and it.last.day_number() == last
    })
}

// A quote as it was written down, before its measure is turned into kilograms.
pub data Entry is Json { price: Price, measure: Text }

// The market days that are stored here aren't always the ones in use, so they're private. Ask
// `Survey.market` for a town's real market days, and `schedule` for where they come from. A town
// that was saved without `has_guessed_days` has set days, since the analyst may have set them.
pub type Town {
  pub key name: Text,
  set_or_stand_in_days: MarketDays,
  has_guessed_days: Bool = false,
  pub cess_per_bag: Charge = 0,
  pub local_weights: Map<Text, Kilos> = Map(),
  pub entries: Map<QuoteDate, Entry> = Map(),
  pub closures: Set<Closure> = Set(),
}

pub Town is Json { set_or_stand_in_days as "market_days" }

pub data Measure is Json { key name: Text, usual_weight: Kilos? = none }

// New figures for a road. One that's blank stays as it was before.
pub data Change is Json {
  travel_days: Days? = none,
  haul_per_bag: Charge? = none,
  fare: Charge? = none,
} where travel_days is not none or haul_per_bag is not none or fare is not none

// Each figure holds until one of the `changes` gives another. A blank isn't taken for zero, so a
// road is used only once all three have been filled in.
pub data Road is Json {
  travel_days: Days? = none,
  haul_per_bag: Charge? = none,
  fare: Charge? = none,
  changes: Map<QuoteDate, Change> = Map(),
  closures: Set<Closure> = Set(),
}

pub fn Road.is_complete(self) -> Bool {
  @travel_days is not none and @haul_per_bag is not none and @fare is not none
}

pub data Survey is Json {
  towns: List<Town> = [],
  measures: List<Measure> = [],
  roads: Map<(Text, Text), Road> = Map(),
  has_invented_quotes: Bool = false,
}

pub fn is_same_name(a: Str, b: Str) -> Bool { a == b or unicode.name_key(a) == unicode.name_key(b) }

// An edit finds its town by this, so that one for a town that has gone can't land on another that
// differs only by an apostrophe.
pub fn Survey.find_town(self, name: Str) -> Size? {
  claim if result is some(place) {
    place < @towns.size and is_same_name(@towns[place].name, name)
  } else {
    every town in @towns { not is_same_name(town.name, name) }
  }

  @towns.find_where(town => is_same_name(town.name, name))
}

// Phones curl an apostrophe, so which one a name has doesn't make it another town.
pub fn town_key(name: Str) -> Text { unicode.name_key(name).replace("’", "'").replace("‘", "'") }

// The town that someone means by a name. An older survey may have several that differ only by their
// apostrophes, and each of those takes its own spelling.
pub fn Survey.town_meant_by(self, name: Str) -> Size? {
  claim if result is some(place) {
    place < @towns.size and town_key(@towns[place].name) == town_key(name)
  } else {
    every town in @towns { town_key(town.name) != town_key(name) }
  }

  claim result is none or @find_town(name) is none or result == @find_town(name)

  wanted = town_key(name)
  first = try @towns.find_where(town => town_key(town.name) == wanted)
  @find_town(name) else first
}

pub fn Survey.has_quote(self, town: Str, date: QuoteDate) -> Bool {
  @town_meant_by(town) is some(place) and @towns[place].entries.has(date)
}

// A road is the same in both directions.
pub fn road_key(a: Str, b: Str) -> (Text, Text) {
  if a < b { (a, b) } else { (b, a) }
}

// The key of the road between two towns, unless one of them has gone.
pub fn Survey.find_road(self, a: Str, b: Str) -> (Text, Text)? {
  road_key(@towns[try @find_town(a)].name, @towns[try @find_town(b)].name)
}

pub fn Survey.road(self, a: Str, b: Str) -> Road {
  claim if @roads.get(road_key(a, b)) is some(entered) {
    result == entered
  } else {
    result.travel_days is none
      and result.haul_per_bag is none
      and result.fare is none
      and result.changes.is_empty()
      and result.closures.is_empty()
  }

  @roads.get(road_key(a, b)) else Road {}
}

pub fn Survey.has_change(self, ends: (Text, Text), date: QuoteDate) -> Bool {
  @roads.get(ends) is some(road) and road.changes.has(date)
}

// No other pair of towns shares a road's figures.
pub proof fn a_road_joins_just_its_two_towns(a: Str, b: Str, c: Str, d: Str) {
  claim (road_key(a, b) == road_key(c, d)) == ((a == c and b == d) or (a == d and b == c))
}

pub fn Survey.weight(self, town: Town, measure: Str) -> Kilos? {
  // A kilogram is a kilogram everywhere. Otherwise a town's own weight comes before the usual one,
  // and nothing is guessed.
  claim if measure == "kg" {
    result == 1
  } else if town.local_weights.has(measure) {
    result == town.local_weights[measure]
  } else if @measures.any(it => it.name == measure) {
    @measures.has(Measure { name: measure, usual_weight: result })
  } else {
    result is none
  }

  if measure == kilogram { return 1 }
  if town.local_weights.get(measure) is some(local) { return local }
  @measures.first_where(it => it.name == measure)?.usual_weight
}

// This is none while nobody has said what the measure weighs, since a guess could invent a gap.
pub fn Survey.convert(self, town: Town, date: QuoteDate, entry: Entry) -> Quote? {
  claim (result is none) == (@weight(town, entry.measure) is none)
  claim if result is some(quote) { @is_quote_for(quote, town, date, entry) }

  weight = try @weight(town, entry.measure)
  Quote { day: date.day_number(), price: entry.price, measure: entry.measure, weight }
}

// Whether a quote is what was written down, on its own date and with its own town's weight.
spec fn Survey.is_quote_for(self, quote: Quote, town: Town, date: QuoteDate, entry: Entry) -> Bool {
  quote.day == date.day_number()
    and quote.price == entry.price
    and quote.measure == entry.measure
    and @weight(town, entry.measure) == quote.weight
}

pub fn Survey.market(self, town: Town) -> Market {
  claim result.has_guessed_days == town.has_guessed_days
  claim if town.has_guessed_days and not result.quotes.is_empty() {
    market.is_guess_from(result.days, result.quotes)
  } else {
    result.days == town.set_or_stand_in_days
  }

  claim every day: Day { result.closures.has(day) == is_shut(town.closures, day) }
  claim every day: Day {
    is_known_end(result.closures.shut_until(day), town.closures, day)
  }

  // Every quote that has a weight reaches the market, and nothing else does.
  claim every date, entry in town.entries {
    @weight(town, entry.measure) is none
      or any quote in result.quotes { @is_quote_for(quote, town, date, entry) }
  }

  claim every quote in result.quotes {
    any date, entry in town.entries { @is_quote_for(quote, town, date, entry) }
  }

  var quotes = List<Quote>()
  for date, entry in town.entries {
    invariant every done, written in town.entries {
      _rest.has(done)
        or @weight(town, written.measure) is none
        or any quote in quotes { @is_quote_for(quote, town, done, written) }
    }

    invariant every quote in quotes {
      any done, written in town.entries { @is_quote_for(quote, town, done, written) }
    }

    if @convert(town, date, entry) is some(quote) { quotes.push(quote) }
  }

  // No two dates share a day, so the market has no reason to drop any of these.
  proof each_date_has_its_own_day(town)

  Market(town.schedule(), merged(town.closures), quotes)
}

pub fn Survey.route(self, home: Town, away: Town) -> Route? {
  // There's a route just when all of the road has been filled in, and its figures are the road's.
  spec entered = @road(home.name, away.name)
  claim (result is none)
    == (entered.travel_days is none or entered.haul_per_bag is none or entered.fare is none)
  claim (result is not none) == entered.is_complete()
  claim if result is some(route) {
    every day: Day {
      entered.is_in_force(route.travel_days.on(day), day, entered.travel_days, it => it.travel_days)
        and entered.is_in_force(
          route.haul_per_bag.on(day),
          day,
          entered.haul_per_bag,
          it => it.haul_per_bag,
        )
        and entered.is_in_force(route.fare.on(day), day, entered.fare, it => it.fare)
    }
  }

  claim if result is some(route) {
    every day: Day { route.closures.has(day) == is_shut(entered.closures, day) }
  }

  // Each end has its own town's quotes, and cess is paid where the load is sold.
  claim if result is some(route) {
    route.home == @market(home)
      and route.away == @market(away)
      and route.cess_per_bag == away.cess_per_bag
  }

  road = @road(home.name, away.name)
  Route {
    travel_days: road.timeline(try road.travel_days, change => change.travel_days),
    haul_per_bag: road.timeline(try road.haul_per_bag, change => change.haul_per_bag),
    fare: road.timeline(try road.fare, change => change.fare),
    cess_per_bag: away.cess_per_bag,
    closures: merged(road.closures),
    home: @market(home),
    away: @market(away),
  }
}

fn Road.timeline<T: Copy + Equal + Owned>(
  self,
  initial: T,
  figure: pure fn(Change) -> T?,
) -> Timeline<T> {
  claim every day: Day { @is_in_force(result.on(day), day, initial, figure) }

  var steps = List<Step<T>>()
  for date, change in @changes {
    invariant every done, made in @changes {
      _rest.has(done) or figure(made) is none or any step in steps { step.day == done.day_number() }
    }

    if figure(change) is some(value) { steps.push(Step { day: date.day_number(), value }) }
  }

  found = Timeline(initial, steps)
  prove every day: Day { @is_in_force(found.on(day), day, initial, figure) } by {
    @latest_step_is_in_force(found, figure, day)
  }

  found
}

proof fn Road.latest_step_is_in_force<T: Copy + Equal>(
  self,
  found: Timeline<T>,
  figure: fn(Change) -> T?,
  day: Day,
) {
  require every date, change in @changes {
    figure(change) is none or any step in found.steps { step.day == date.day_number() }
  }

  require every step in found.steps {
    any date, change in @changes {
      step.day == date.day_number() and figure(change) == step.value
    }
  }

  claim @is_in_force(found.on(day), day, found.initial, figure)
}

// Whether `value` is from the latest change by `day` that gives the figure, or is the initial one
// if there's no such change.
spec fn Road.is_in_force<T: Copy + Equal>(
  self,
  value: T,
  day: Day,
  initial: T?,
  figure: fn(Change) -> T?,
) -> Bool {
  if every date, change in @changes { date.day_number() > day or figure(change) is none } {
    initial == value
  } else {
    any since, latest in @changes {
      since.day_number() <= day and figure(latest) == value and every date, change in @changes {
        date.day_number() <= since.day_number() or date.day_number() > day or figure(change) is none
      }
    }
  }
}

// The days from the first quote that has a weight to the last.
pub fn Survey.span(self) -> Period? {
  claim (result is none) == every town in @towns {
    every _, entry in town.entries { @weight(town, entry.measure) is none }
  }

  claim if result is some(period) {
    (every town in @towns {
      every date, entry in town.entries {
        @weight(town, entry.measure) is none or period.first <= date.day_number() <= period.last
      }
    })
      and @has_quote_on(period.first)
      and @has_quote_on(period.last)
  }

  days = @towns.flat_map(town => @days_quoted(town))
  Period.between(try days.min(), try days.max())
}

fn Survey.days_quoted(self, town: Town) -> List<Day> {
  claim every date, entry in town.entries {
    @weight(town, entry.measure) is none or result.has(date.day_number())
  }

  claim every day in result {
    any date, entry in town.entries {
      date.day_number() == day and @weight(town, entry.measure) is not none
    }
  }

  var days = List<Day>()
  for date, entry in town.entries {
    if @weight(town, entry.measure) is not none { days.push(date.day_number()) }
  }

  days
}

spec fn Survey.has_quote_on(self, day: Int) -> Bool {
  any town in @towns {
    any date, entry in town.entries {
      date.day_number() == day and @weight(town, entry.measure) is not none
    }
  }
}

pub fn Survey.count_quotes(self) -> Int { @towns.sum(town => town.entries.size) }

pub fn Survey.count_unweighed(self) -> Int {
  // The chart has its notice just when some quote has been set aside.
  claim (result == 0) == every town in @towns {
    every date, entry in town.entries { @convert(town, date, entry) is not none }
  }

  @towns.sum(town => town.entries.count((_, entry) => @weight(town, entry.measure) is none))
}

proof fn each_date_has_its_own_day(town: Town) {
  claim every a, _ in town.entries {
    every b, _ in town.entries { a == b or a.day_number() != b.day_number() }
  }
}

// No farmer is sent out unless the analyst entered a fresh, weighed quote for each town, and a
// kilogram really was dearer away than at home.
pub proof fn a_chance_is_never_invented(
  survey: Survey,
  home: Town,
  away: Town,
  farmer: Farmer,
  day: Day,
) {
  claim if survey.route(home, away) returns some(route)
      and route.trip(farmer, day) is some(trip)
      and trip.is_opportunity() {
    any at_home, here in home.entries {
      any when_away, there in away.entries {
        day - farmer.shelf_life <= at_home.day_number() <= day
          and day - farmer.shelf_life <= when_away.day_number() <= day - farmer.news_delay
          and survey.weight(home, here.measure) is some(here_kilos)
          and survey.weight(away, there.measure) is some(there_kilos)
          and there.price.units * here_kilos.units > here.price.units * there_kilos.units
      }
    }
  }

  route = survey.route(home, away) else return
  trip = route.trip(farmer, day) else return
  (:fresh(low), :fresh(high)) = (trip.home_news, trip.away_news) else return
  if not trip.is_opportunity() { return }

  // If a kilogram were no dearer away, the rounded load would be worth no more there either.
  if high.price.units * low.weight.units <= low.price.units * high.weight.units {
    money.rounding_opens_no_gap(farmer.bags, (high.price, high.weight), (low.price, low.weight))
  }

  prove high.price.units * low.weight.units > low.price.units * high.weight.units
  prove any date, entry in home.entries { survey.is_quote_for(low, home, date, entry) }
  prove any date, entry in away.entries { survey.is_quote_for(high, away, date, entry) }
}

// No trip leaves on a day that the analyst entered as shut for its road, or sells on one that was
// entered as shut for its market. Any other day has its trip.
pub proof fn no_trip_uses_what_is_shut(
  survey: Survey,
  home: Town,
  away: Town,
  farmer: Farmer,
  day: Day,
) {
  claim if survey.route(home, away) returns some(route) {
    (route.trip(farmer, day) is none) == is_shut(survey.road(home.name, away.name).closures, day)
  }

  claim if survey.route(home, away) returns some(route) and route.trip(farmer, day) is some(trip) {
    not is_shut(away.closures, trip.sells)
  }
}

// If a farmer knows the market days, as he does those that were set by hand, his promise bears
// every night until the sale, unless a closure begins while he's away.
pub proof fn only_a_later_closure_adds_nights(
  survey: Survey,
  home: Town,
  away: Town,
  farmer: Farmer,
  day: Day,
) {
  claim if survey.route(home, away) returns some(route)
      and route.trip(farmer, day) is some(trip)
      and (not away.has_guessed_days
        or route.away.days_known_by(day - farmer.news_delay) == route.away.days)
      and none_begins(survey.road(home.name, away.name).closures, day, trip.arrives)
      and none_begins(away.closures, day, trip.sells) {
    trip.expected_nights == trip.sells - day
  }

  route = survey.route(home, away) else return
  trip = route.trip(farmer, day) else return
  if route.away.days_known_by(day - farmer.news_delay) != route.away.days { return }
  road_shut = survey.road(home.name, away.name).closures
  if not none_begins(road_shut, day, trip.arrives) { return }
  if not none_begins(away.closures, day, trip.sells) { return }

  // He isn't held up, and the market is held on the day that he expected.
  prove not is_shut(road_shut, day)
  prove every it in day + 1..=trip.arrives { not route.closures.has(it) }
  prove every it in route.closures.periods { route.closures.has(it.first) }
  spec expected = day + trip.expected_nights
  prove not is_shut(away.closures, expected)
}

spec fn none_begins(entered: Set<Closure>, after: Day, last: Day) -> Bool {
  every it in entered { not (after < it.first.day_number() <= last) }
}

// Whether two roads differ only by changes and closures that begin after `day`.
spec fn Road.agrees_until(self, other: Road, day: Day) -> Bool {
  (@travel_days, @haul_per_bag, @fare) == (other.travel_days, other.haul_per_bag, other.fare)
    and (every date: QuoteDate {
      date.day_number() > day or @changes.get(date) == other.changes.get(date)
    })
    and have_same_begun(@closures, other.closures, day)
}

spec fn have_same_begun(a: Set<Closure>, b: Set<Closure>, day: Day) -> Bool {
  every it: Closure { it.first.day_number() > day or a.has(it) == b.has(it) }
}

// Whether two versions of a town have the same weighed quotes up to the end of `day`.
spec fn have_same_quotes(before: Survey, town: Town, after: Survey, new: Town, day: Int) -> Bool {
  every date: QuoteDate {
    date.day_number() > day or before.quote_on(town, date) == after.quote_on(new, date)
  }
}

spec fn Survey.quote_on(self, town: Town, date: QuoteDate) -> Quote? {
  if town.entries.get(date) is some(entry) { @convert(town, date, entry) } else { none }
}

// Days that are guessed may differ, since they follow quotes that the farmer hasn't heard.
spec fn have_same_set_days(town: Town, new: Town) -> Bool {
  town.has_guessed_days == new.has_guessed_days
    and (town.has_guessed_days or town.set_or_stand_in_days == new.set_or_stand_in_days)
}

// Whatever is done to the quotes that a farmer hasn't heard, whatever changes or closures begin on
// the road or in the far market after he leaves, and whenever the home market is shut, the promise
// stays the same. While nights are free, it does whenever the far market is held or shut too.
pub proof fn nothing_later_alters_a_promise(
  before: Survey,
  home: Town,
  away: Town,
  after: Survey,
  new_home: Town,
  new_away: Town,
  farmer: Farmer,
  day: Day,
) {
  require have_same_quotes(before, home, after, new_home, day)
  require have_same_quotes(before, away, after, new_away, day - farmer.news_delay)
  require before.road(home.name, away.name)
    .agrees_until(after.road(new_home.name, new_away.name), day)
  require away.cess_per_bag == new_away.cess_per_bag
  require farmer.night_cost == 0
    or (have_same_begun(away.closures, new_away.closures, day)
      and have_same_set_days(away, new_away))
  claim if before.route(home, away) returns some(one)
      and after.route(new_home, new_away) returns some(other) {
    one.trip(farmer, day)?.promised == other.trip(farmer, day)?.promised
  }

  one = before.route(home, away) else return
  other = after.route(new_home, new_away) else return
  (road, new_road) = (before.road(home.name, away.name), after.road(new_home.name, new_away.name))
  road.same_figure(
    new_road,
    day,
    one.haul_per_bag.on(day),
    other.haul_per_bag.on(day),
    road.haul_per_bag,
    it => it.haul_per_bag,
  )
  road.same_figure(new_road, day, one.fare.on(day), other.fare.on(day), road.fare, it => it.fare)
  road.same_figure(
    new_road,
    day,
    one.travel_days.on(day),
    other.travel_days.on(day),
    road.travel_days,
    it => it.travel_days,
  )
  prove is_shut(road.closures, day) == is_shut(new_road.closures, day)
  markets_agree(before, home, after, new_home, day)
  markets_agree(before, away, after, new_away, day - farmer.news_delay)
  if farmer.night_cost != 0 {
    same_known_end(
      away.closures,
      new_away.closures,
      one.away.closures.shut_until(day),
      other.away.closures.shut_until(day),
      day,
    )
  }

  trip.no_hindsight(one, other, farmer, day)
}

// Whatever is done to the quotes that have no weight, every day's promise and result stay the same.
pub proof fn a_quote_with_no_weight_alters_no_gain(
  before: Survey,
  home: Town,
  away: Town,
  after: Survey,
  new_home: Town,
  new_away: Town,
  farmer: Farmer,
  day: Day,
) {
  require every last: Day { have_same_quotes(before, home, after, new_home, last) }
  require every last: Day { have_same_quotes(before, away, after, new_away, last) }
  require identical(before.road(home.name, away.name), after.road(new_home.name, new_away.name))
  require identical((away.cess_per_bag, away.closures), (new_away.cess_per_bag, new_away.closures))
  require have_same_set_days(away, new_away)
  claim if before.route(home, away) returns some(one)
      and after.route(new_home, new_away) returns some(other) {
    one.trip(farmer, day)?.promised == other.trip(farmer, day)?.promised
      and one.trip(farmer, day)?.actual == other.trip(farmer, day)?.actual
  }

  one = before.route(home, away) else return
  other = after.route(new_home, new_away) else return
  prove every last: Day { market.agree_until(one.home, other.home, last) } by {
    markets_agree(before, home, after, new_home, last)
  }

  prove every last: Day { market.agree_until(one.away, other.away, last) } by {
    markets_agree(before, away, after, new_away, last)
  }

  market.same_quotes(one.home, other.home)
  market.same_quotes(one.away, other.away)
  same_known_end(
    away.closures,
    new_away.closures,
    one.away.closures.shut_until(day),
    other.away.closures.shut_until(day),
    day,
  )
  trip.same_quotes_give_the_same_gains(one, other, farmer, day)
}

proof fn Road.same_figure<T: Copy + Equal>(
  self,
  other: Road,
  day: Day,
  own: T,
  others: T,
  initial: T?,
  figure: fn(Change) -> T?,
) {
  require @agrees_until(other, day)
  require @is_in_force(own, day, initial, figure)
    and other.is_in_force(others, day, initial, figure)
  claim own == others
}

proof fn same_known_end(a: Set<Closure>, b: Set<Closure>, in_a: Day, in_b: Day, day: Day) {
  require have_same_begun(a, b, day) and is_known_end(in_a, a, day) and is_known_end(in_b, b, day)
  claim in_a == in_b
}

proof fn markets_agree(before: Survey, town: Town, after: Survey, new: Town, day: Day) {
  require have_same_quotes(before, town, after, new, day)
  claim market.agree_until(before.market(town), after.market(new), day)

  prove every quote in before.market(town).quotes {
    quote.day > day or after.market(new).quotes.has(quote)
  } by {
    quote_is_in_both(before, town, after, new, day, quote)
  }

  prove every quote in after.market(new).quotes {
    quote.day > day or before.market(town).quotes.has(quote)
  } by {
    quote_is_in_both(after, new, before, town, day, quote)
  }
}

proof fn quote_is_in_both(
  before: Survey,
  town: Town,
  after: Survey,
  new: Town,
  day: Day,
  quote: Quote,
) {
  require have_same_quotes(before, town, after, new, day)
  require any date, entry in town.entries { before.is_quote_for(quote, town, date, entry) }
  claim quote.day > day or after.market(new).quotes.has(quote)
}
