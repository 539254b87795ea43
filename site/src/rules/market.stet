// A town's quotes, and which of them a farmer could have heard on a given day.
import ./calendar { Day, MarketDays, Weekday, weekday_of }
import ./closures { Closures }
import ./money { Bags, Kilos, Price, load_value }

// On `day`, one `measure` of maize, which holds `weight`, sold for `price`.
pub data Quote { day: Day, price: Price, measure: Text, weight: Kilos }

pub fn Quote.value(self, bags: Bags) -> Int {
  // It's the nearest whole shilling, at this quote's own price and weight.
  claim -@weight.units < 2 * (result * @weight.units - bags * 90 * @price.units) <= @weight.units

  load_value(bags, @price, @weight)
}

// The newest quote that has been heard, if any has.
pub type News = fresh(Quote) | stale(Quote) | nothing

pub fn News.quote(self) -> Quote? {
  match self {
    :fresh(quote) | :stale(quote) => quote
    :nothing => none
  }
}

// Where a market's days come from. Those that are set are used as they are. Otherwise they're
// guessed from its quotes, and `stand_in` is used only if there are none.
pub type Schedule = set(MarketDays) | guessed(stand_in: MarketDays)

// `days` are the real market days, on which loads are sold, wherever they came from. While
// `has_guessed_days`, `guesses` has the market days as they seemed after each quote.
pub type Market {
  pub readonly days: MarketDays,
  pub readonly has_guessed_days: Bool,
  pub readonly closures: Closures,
  pub readonly quotes: List<Quote>,
  guesses: List<MarketDays>,
}
  claim every later in 0..@quotes.size {
    every earlier in 0..later { @quotes[earlier].day < @quotes[later].day }
  }
  claim @guesses.is_empty() or @days == @guesses[@guesses.size - 1]
  claim @guesses.size == if @has_guessed_days { @quotes.size } else { 0 }
  claim every i, guess in @guesses { is_guess_from(guess, @quotes[..i + 1]) }

// The quotes may be in any order. Of several on one day, the first is kept.
pub fn Market.new(schedule: Schedule, closures: Closures, quotes: [Quote]) -> Market {
  claim result.closures == closures and result.has_guessed_days == (schedule is :guessed(_))
  claim match schedule {
    :set(days) => result.days == days
    :guessed(stand_in) if quotes.is_empty() => result.days == stand_in
    :guessed(_) => is_guess_from(result.days, result.quotes)
  }

  // No quote is made up or altered, and no day loses its quote.
  claim every quote in result.quotes { quotes.has(quote) }
  claim every quote in quotes {
    any other in result.quotes { other.day == quote.day }
  }

  claim every quote in result.quotes { quotes.first_where(it => it.day == quote.day) == quote }

  kept = first_of_each_day(quotes)
  match schedule {
    :set(days) => Market { days, has_guessed_days: false, closures, quotes: kept, guesses: [] }
    :guessed(stand_in) => {
      guesses = guess_after_each(kept)
      days = guesses.last() else stand_in
      Market { days, has_guessed_days: true, closures, quotes: kept, guesses }
    }
  }
}

fn first_of_each_day(quotes: [Quote]) -> List<Quote> {
  claim every later in 0..result.size {
    every earlier in 0..later { result[earlier].day < result[later].day }
  }

  claim every quote in quotes {
    any other in result { other.day == quote.day }
  }

  claim every quote in result { quotes.first_where(it => it.day == quote.day) == quote }

  var kept = List<Quote>()
  by_day = quotes.sorted_by(quote => quote.day)
  for at, quote in by_day {
    invariant every done in by_day[..at] {
      any other in kept { other.day == done.day }
    }

    if kept.is_empty() or kept[kept.size - 1].day < quote.day { kept.push(quote) }
  }

  kept
}

fn guess_after_each(quotes: [Quote]) -> List<MarketDays> {
  claim result.size == quotes.size
  claim every i, guess in result { is_guess_from(guess, quotes[..i + 1]) }

  var guesses = List<MarketDays>(), counts: [Size; 7] = [0; 7]
  for at, quote in quotes {
    invariant every weekday: Weekday { counts[weekday] == count_on(weekday, quotes[..at]) }

    counts[weekday_of(quote.day)] += 1
    guesses.push(MarketDays.guess(counts))
  }

  guesses
}

// Whether the days are just the weekdays with at least a quarter as many quotes as the busiest.
pub spec fn is_guess_from(days: MarketDays, quotes: [Quote]) -> Bool {
  every weekday: Weekday {
    days.weekdays.has(weekday)
      == every other: Weekday { 4 * count_on(weekday, quotes) >= count_on(other, quotes) }
  }
}

spec fn count_on(weekday: Weekday, quotes: [Quote]) -> Int {
  quotes.count(quote => weekday_of(quote.day) == weekday)
}

// The market days as they seem to someone who has heard the quotes up to the end of `day`. Before
// the first quote there's nothing to guess from, and no promise that could depend on it.
pub fn Market.days_known_by(self, day: Day) -> read MarketDays {
  spec heard = @quotes.filter(quote => quote.day <= day)
  claim if @has_guessed_days and not heard.is_empty() {
    is_guess_from(result, heard)
  } else {
    result == @days
  }

  count = @quotes.partition_point(quote => quote.day <= day)
  if @has_guessed_days and count > 0 { @guesses[count - 1] } else { @days }
}

// A shut day isn't a market day.
pub fn Market.is_held(self, day: Day) -> Bool { @days.has(day) and not @closures.has(day) }

pub fn Market.first_held_after(self, day: Day) -> Day {
  claim result > day and @days.has(result) and not @closures.has(result)
  claim every earlier in day + 1..result { not @days.has(earlier) or @closures.has(earlier) }

  var next = @days.first_after(day)
  while @closures.period_with(next) is some(shut) { next = @days.first_after(shut.last) }

  next
}

fn Market.newest_by(self, day: Day) -> Quote? {
  claim (result is none) == (every quote in @quotes { quote.day > day })
  claim if result is some(newest) {
    @quotes.has(newest)
      and newest.day <= day
      and every quote in @quotes { quote == newest or quote.day < newest.day or quote.day > day }
  }

  count = @quotes.partition_point(quote => quote.day <= day)
  if count == 0 { none } else { @quotes[count - 1] }
}

pub fn Market.quote_on(self, day: Day) -> Quote? {
  claim (result is none) == (every quote in @quotes { quote.day != day })
  claim if result is some(quote) { @quotes.has(quote) and quote.day == day }

  quote = try @newest_by(day)
  if quote.day == day { quote } else { none }
}

// What's known on `today` by someone who hears each quote `delay` days after it's collected. A
// quote's age counts from when it was collected, so slow news can be stale as it arrives.
pub fn Market.news(self, today: Day, delay: Size, shelf_life: Size) -> News {
  claim (result is :nothing) == (every quote in @quotes { quote.day + delay > today })
  claim if result is :fresh(heard) | :stale(heard) {
    @quotes.has(heard)
      and heard.day + delay <= today
      and every quote in @quotes { quote.day <= heard.day or quote.day + delay > today }
  }

  claim if result is :fresh(quote) { today - quote.day <= shelf_life }
  claim if result is :stale(quote) { today - quote.day > shelf_life }

  quote = @newest_by(today - delay) else return :nothing
  if today - quote.day <= shelf_life { :fresh(quote) } else { :stale(quote) }
}

// Whether two histories of a market have the same quotes up to the end of `day`.
pub spec fn agree_until(a: Market, b: Market, day: Day) -> Bool {
  (every quote in a.quotes { quote.day > day or b.quotes.has(quote) })
    and (every quote in b.quotes { quote.day > day or a.quotes.has(quote) })
}

pub proof fn news_ignores_the_unheard(
  a: Market,
  b: Market,
  today: Day,
  delay: Size,
  shelf_life: Size,
) {
  require agree_until(a, b, today - delay)
  claim a.news(today, delay, shelf_life) == b.news(today, delay, shelf_life)
}

// Whether two histories of a market have the same days set by hand, or both have theirs guessed.
pub spec fn have_same_set_days(a: Market, b: Market) -> Bool {
  a.has_guessed_days == b.has_guessed_days and (a.has_guessed_days or a.days == b.days)
}

pub proof fn known_days_ignore_the_unheard(a: Market, b: Market, day: Day) {
  require agree_until(a, b, day) and have_same_set_days(a, b)
  require any quote in a.quotes { quote.day <= day }
  claim every weekday: Weekday {
    a.days_known_by(day).weekdays.has(weekday) == b.days_known_by(day).weekdays.has(weekday)
  }

  count = a.quotes.partition_point(quote => quote.day <= day)
  other_count = b.quotes.partition_point(quote => quote.day <= day)
  same_first_quotes(a, b, day, count)
  same_first_quotes(b, a, day, other_count)
  prove count == other_count
  prove a.quotes[..count] == b.quotes[..count]
  prove a.quotes.filter(quote => quote.day <= day) == a.quotes[..count]
  prove b.quotes.filter(quote => quote.day <= day) == b.quotes[..count]
  prove every weekday: Weekday {
    count_on(weekday, a.quotes[..count]) == count_on(weekday, b.quotes[..count])
  }
}

// Quotes are kept in order, so those that two histories share are in the same places.
proof fn same_first_quotes(a: Market, b: Market, day: Day, count: Int) {
  require agree_until(a, b, day) and 0 <= count <= a.quotes.size
  require every i in 0..count { a.quotes[i].day <= day }
  claim count <= b.quotes.size and every i in 0..count { a.quotes[i] == b.quotes[i] }
  decreases count

  if count > 0 { same_first_quotes(a, b, day, count - 1) }
}

pub proof fn same_quotes(a: Market, b: Market) {
  require every day: Day { agree_until(a, b, day) }
  claim a.quotes == b.quotes

  // Each list begins with the whole of the other.
  if a.quotes.last() is some(last) { same_first_quotes(a, b, last.day, a.quotes.size) }
  if b.quotes.last() is some(last) {
    prove agree_until(a, b, last.day)
    same_first_quotes(b, a, last.day, b.quotes.size)
  }
}
