import ./fixtures { by_the_bag, market_of }

test "a quote is heard after its delay, and is fresh to the end of its shelf life" {
  market = market_of([0], [(30, 3500), (10, 3000)])
  expect market.news(11, 2, 7) == :nothing
  expect market.news(12, 2, 7) == :fresh(by_the_bag(10, 3000))
  expect market.news(17, 2, 7) == :fresh(by_the_bag(10, 3000))
  expect market.news(18, 2, 7) == :stale(by_the_bag(10, 3000))
  expect market.news(31, 2, 7) == :stale(by_the_bag(10, 3000))
  expect market.news(32, 2, 7) == :fresh(by_the_bag(30, 3500))
}

test "news that's slower than its shelf life arrives stale" {
  expect market_of([0], [(10, 3000)]).news(15, 5, 4) == :stale(by_the_bag(10, 3000))
}

test "each day has the first quote that was given for it" (days: List<u8>, wanted: u8) {
  quotes = List.filled_by(days.size, i => by_the_bag(days[i] % 8, Price.units(i + 1)))
  market = Market(:set(MarketDays { weekdays: [0] }), Closures([]), quotes)
  expect market.quote_on(wanted % 8) == quotes.first_where(quote => quote.day == wanted % 8)
}
