// One trip to another town: what the news promised as the farmer left, and what really came of it.
import json { Json }

import ./calendar { Day, Weekday }
import ./closures { Closures }
import ./market { Market, News, Quote }
import ./money { Account, Bags, Charge, Tariff }
import ./timeline { Timeline }

pub type Days = Int where 0 <= it <= 90, "Enter 0 to 90 whole days."

// A farmer sees the home market's prices on the day, and hears other towns' after `news_delay`.
// A quote that's older than `shelf_life` is stale. `night_cost` is a night's bed and food.
pub data Farmer is Json {
  bags: Bags = 10,
  news_delay: Days = 1,
  shelf_life: Days = 7,
  night_cost: Charge = 0,
}

pub data Route {
  home: Market,
  away: Market,
  travel_days: Timeline<Days>,
  haul_per_bag: Timeline<Charge>,
  fare: Timeline<Charge>,
  cess_per_bag: Charge,
  closures: Closures,
}

pub fn Route.tariff_on(self, day: Day) -> Tariff {
  claim result.haul_per_bag == @haul_per_bag.on(day) and result.fare == @fare.on(day)
  claim result.cess_per_bag == @cess_per_bag

  Tariff { haul_per_bag: @haul_per_bag.on(day), cess_per_bag: @cess_per_bag, fare: @fare.on(day) }
}

// The days on which any of the road's figures is changed.
pub fn Route.change_days(self) -> List<Day> {
  days = @travel_days.steps.map(it => it.day)
    + @haul_per_bag.steps.map(it => it.day)
    + @fare.steps.map(it => it.day)
  Set.of(days).keys().sorted()
}

// `missed_market` is the day when the load would have sold, if the market hadn't been shut.
// `expected_nights` goes by just the closures that have begun, and the quotes that he has heard, as
// he leaves.
pub data Trip {
  leaves: Day,
  days_held_up: Int,
  arrives: Day,
  missed_market: Day?,
  sells: Day,
  nights: Int,
  expected_nights: Int,
  home_news: News,
  away_news: News,
  sale: Quote?,
  promised: Account?,
  actual: Account?,
}

// Whether the news says that it pays to go.
pub fn Trip.is_opportunity(self) -> Bool {
  claim result == (@promised is some(books) and books.proceeds > books.costs)

  @promised is some(account) and account.gain > 0
}

// The day on which a farmer expects to sell, as he leaves. The road is open then, so only a market
// that's already shut can put that off.
fn Route.expected_sale(self, farmer: Farmer, leaves: Day) -> Day {
  ready = max(leaves + @travel_days.on(leaves), @away.closures.shut_until(leaves))
  @away.days_known_by(leaves - farmer.news_delay).first_after(ready)
}

pub fn Route.trip(self, farmer: Farmer, leaves: Day) -> Trip? {
  // Nobody leaves on a shut day, and any other has its trip.
  claim (result is none) == @closures.has(leaves)
  claim result is none or result == @open_trip(farmer, leaves)

  if @closures.has(leaves) { none } else { @open_trip(farmer, leaves) }
}

fn Route.open_trip(self, farmer: Farmer, leaves: Day) -> Trip {
  proved require not @closures.has(leaves)

  // The farmer arrives on the open day that completes the days on the road.
  claim result.leaves == leaves and not @closures.has(result.arrives)
  claim @closures.open_days(leaves, result.arrives) == @travel_days.on(leaves)
  claim result.arrives == leaves + @travel_days.on(leaves) + result.days_held_up
  claim result.days_held_up >= 0
  claim result.days_held_up == 0
    or any period in @closures.periods { leaves < period.first <= result.arrives }

  // The load is sold on the first market day after arrival, and no other day's price stands in.
  claim result.sells > result.arrives and @away.is_held(result.sells)
  claim every day in result.arrives + 1..result.sells { not @away.is_held(day) }
  claim (result.missed_market is none)
    == every day in result.arrives + 1..result.sells { not @away.days.has(day) }
  claim if result.missed_market is some(day) {
    day == @away.days.first_after(result.arrives) and @away.closures.has(day)
  }

  // The nights run from the day he leaves to the day he sells.
  claim result.nights == result.sells - leaves
  claim result.expected_nights == @expected_sale(farmer, leaves) - leaves

  // He expects to sell on a market day that he knows of. If the real one is among those, no night
  // that he won't spend is charged to his promise.
  spec known = @away.days_known_by(leaves - farmer.news_delay)
  claim @travel_days.on(leaves) < result.expected_nights
    and known.has(leaves + result.expected_nights)
  claim result.expected_nights <= result.nights or not known.has(result.sells)

  claim (result.sale is none) == (every quote in @away.quotes { quote.day != result.sells })
  claim if result.sale is some(sale) { @away.quotes.has(sale) and sale.day == result.sells }
  claim (result.actual is not none) == (result.home_news is :fresh(_) and result.sale is not none)
  claim if result.home_news is :fresh(here) and result.sale is some(sale) {
    result.actual is some(actual)
      and is_account_of(actual, here, sale, farmer, @tariff_on(leaves), result.nights)
  }

  // The promise is made of the two towns' fresh news and the expected nights, and of nothing else.
  claim result.home_news == @home.news(leaves, 0, farmer.shelf_life)
  claim result.away_news == @away.news(leaves, farmer.news_delay, farmer.shelf_life)
  claim if result.home_news is :fresh(here) and result.away_news is :fresh(there) {
    result.promised is some(promised)
      and is_account_of(promised, here, there, farmer, @tariff_on(leaves), result.expected_nights)
  } else {
    result.promised is none
  }

  tariff = @tariff_on(leaves)
  travel_days = @travel_days.on(leaves)
  arrives = @closures.after_open_days(leaves, travel_days)
  days_held_up = arrives - leaves - travel_days
  usual_market = @away.days.first_after(arrives)
  sells = @away.first_held_after(arrives)
  missed_market = if usual_market < sells { some(usual_market) } else { none }
  nights = sells - leaves
  expected_nights = @expected_sale(farmer, leaves) - leaves
  home_news = @home.news(leaves, 0, farmer.shelf_life)
  away_news = @away.news(leaves, farmer.news_delay, farmer.shelf_life)
  sale = @away.quote_on(sells)
  promised = compare(if_fresh(home_news), if_fresh(away_news), farmer, tariff, expected_nights)
  actual = compare(if_fresh(home_news), sale, farmer, tariff, nights)
  Trip {
    leaves,
    days_held_up,
    arrives,
    missed_market,
    sells,
    nights,
    expected_nights,
    home_news,
    away_news,
    sale,
    promised,
    actual,
  }
}

fn if_fresh(news: News) -> Quote? {
  if news is :fresh(quote) { quote } else { none }
}

fn compare(here: Quote?, there: Quote?, farmer: Farmer, tariff: Tariff, nights: Int) -> Account? {
  proved require nights >= 0

  bags = farmer.bags
  Account((try there).value(bags), (try here).value(bags), bags, tariff, nights, farmer.night_cost)
}

spec fn is_account_of(
  account: Account,
  here: Quote,
  there: Quote,
  farmer: Farmer,
  tariff: Tariff,
  nights: Int,
) -> Bool {
  bags = farmer.bags
  account.proceeds == there.value(bags)
    and account.home_value == here.value(bags)
    and account.nights_away == nights * farmer.night_cost
    and account.costs - account.nights_away
      == here.value(bags) + bags * tariff.haul_per_bag + bags * tariff.cess_per_bag + tariff.fare
}

// No farmer is sent out by old news, or by a price that isn't better than home's.
pub proof fn stale_quotes_open_nothing(route: Route, farmer: Farmer, day: Day) {
  require route.trip(farmer, day) is some(trip) and trip.is_opportunity()
  claim any here in route.home.quotes {
    day - farmer.shelf_life <= here.day <= day and any there in route.away.quotes {
      day - farmer.shelf_life <= there.day <= day - farmer.news_delay
        and there.value(farmer.bags) > here.value(farmer.bags)
    }
  }
}

// Whatever is done to the quotes that the farmer hasn't yet heard, the promise stays the same.
pub proof fn no_hindsight(a: Route, b: Route, farmer: Farmer, day: Day) {
  require a.tariff_on(day) == b.tariff_on(day) and a.closures.has(day) == b.closures.has(day)
  require farmer.night_cost == 0
    or (a.travel_days.on(day) == b.travel_days.on(day)
      and market.have_same_set_days(a.away, b.away)
      and a.away.closures.shut_until(day) == b.away.closures.shut_until(day))
  require market.agree_until(a.home, b.home, day)
  require market.agree_until(a.away, b.away, day - farmer.news_delay)
  claim a.trip(farmer, day)?.promised == b.trip(farmer, day)?.promised

  (some(one), some(other)) = (a.trip(farmer, day), b.trip(farmer, day)) else return
  market.news_ignores_the_unheard(a.home, b.home, day, 0, farmer.shelf_life)
  market.news_ignores_the_unheard(a.away, b.away, day, farmer.news_delay, farmer.shelf_life)
  if one.promised is none { return }
  if farmer.night_cost != 0 {
    market.known_days_ignore_the_unheard(a.away, b.away, day - farmer.news_delay)
    heard = day - farmer.news_delay
    prove every it: Day {
      a.away.days_known_by(heard).has(it) == b.away.days_known_by(heard).has(it)
    }

    prove a.expected_sale(farmer, day) == b.expected_sale(farmer, day)
  }

  prove farmer.night_cost == 0 or one.expected_nights == other.expected_nights
  prove one.expected_nights * farmer.night_cost == other.expected_nights * farmer.night_cost
}

// A town with no quotes has no gains, so it doesn't matter which days stand in for its guess.
pub proof fn same_quotes_give_the_same_gains(a: Route, b: Route, farmer: Farmer, day: Day) {
  require identical(b, Route { ..a, home: b.home, away: b.away })
  require a.home.quotes == b.home.quotes and a.away.quotes == b.away.quotes
  require every it: Day { a.away.closures.has(it) == b.away.closures.has(it) }
  require a.away.closures.shut_until(day) == b.away.closures.shut_until(day)
  require market.have_same_set_days(a.away, b.away)
  claim a.trip(farmer, day)?.promised == b.trip(farmer, day)?.promised
  claim a.trip(farmer, day)?.actual == b.trip(farmer, day)?.actual

  no_hindsight(a, b, farmer, day)
  (some(one), some(other)) = (a.trip(farmer, day), b.trip(farmer, day)) else return
  if a.away.quotes.is_empty() { return }
  market.news_ignores_the_unheard(a.home, b.home, day, 0, farmer.shelf_life)
  prove every weekday: Weekday {
    a.away.days.weekdays.has(weekday) == b.away.days.weekdays.has(weekday)
  }

  prove every it: Day { a.away.days.has(it) == b.away.days.has(it) }
  prove one.arrives == other.arrives
  prove one.sells == other.sells
  prove one.sale == other.sale
}

// Free nights add nothing to the books. A cost for them moves no day, and takes just the nights off
// each gain, so it never sends out a farmer who would have stayed.
pub proof fn nights_change_only_their_own_line(route: Route, farmer: Farmer, day: Day) {
  claim if route.trip(farmer, day) is some(paid) {
    route.trip(Farmer { ..farmer, night_cost: 0 }, day) is some(free)
      and (paid.arrives, paid.sells) == (free.arrives, free.sells)
      and differs_by_nights(paid.promised, free.promised, paid.expected_nights * farmer.night_cost)
      and differs_by_nights(paid.actual, free.actual, (paid.sells - day) * farmer.night_cost)
      and (free.is_opportunity() or not paid.is_opportunity())
  }
}

spec fn differs_by_nights(paid: Account?, free: Account?, shillings: Int) -> Bool {
  if paid is some(dearer) and free is some(books) {
    books.gain == books.proceeds - books.home_value - books.haul - books.cess - books.fare
      and dearer.proceeds == books.proceeds
      and dearer.gain == books.gain - shillings
  } else {
    paid is none and free is none
  }
}

pub proof fn shutting_home_changes_no_trip(route: Route, home: Market, farmer: Farmer, day: Day) {
  require home.quotes == route.home.quotes
  claim Route { ..route, home }.trip(farmer, day) == route.trip(farmer, day)
}
