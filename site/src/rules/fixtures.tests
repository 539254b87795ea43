import ./calendar { Day, MarketDays, Weekday }
import ./market { Market, Quote }
import ./money { Price }

pub fn by_the_bag(day: Day, price: Price) -> Quote {
  Quote { day, price, measure: "bag", weight: 90 }
}

pub fn market_of(weekdays: List<Weekday>, prices: [(Day, Price)]) -> Market {
  Market(MarketDays { weekdays }, prices.map(((day, price)) => by_the_bag(day, price)))
}
