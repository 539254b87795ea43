import ./calendar { Day, MarketDays, Weekday }
import ./closures { Closures }
import ./history { History, Reading }
import ./market { Market, Quote }
import ./money { Price }
import ./timeline { Timeline }
import ./trip { Farmer, Route }

pub fn by_the_bag(day: Day, price: Price) -> Quote {
  Quote { day, price, measure: "bag", weight: 90 }
}

pub fn market_of(weekdays: List<Weekday>, prices: [(Day, Price)]) -> Market {
  Market(
    :set(MarketDays { weekdays }),
    Closures([]),
    prices.map(((day, price)) => by_the_bag(day, price)),
  )
}

// Day 4 is a Monday. Home sells on Mondays, and the other town on Tuesdays and Fridays. It takes a
// day to get there, and costs 1,000 shillings with two bags.
pub fn route_with(home_prices: [(Day, Price)], away_prices: [(Day, Price)]) -> Route {
  Route {
    home: market_of([0], home_prices),
    away: market_of([1, 4], away_prices),
    travel_days: Timeline(1, []),
    haul_per_bag: Timeline(300, []),
    fare: Timeline(300, []),
    cess_per_bag: 50,
    closures: Closures([]),
  }
}

pub const two_bags = Farmer { bags: 2, news_delay: 1, shelf_life: 7 }

// A history that starts on day 100, from each day's promised and actual gain.
pub fn history_of(gains: [(Int?, Int?)]) -> History {
  History { first: 100, readings: gains.map(((promised, actual)) => Reading { promised, actual }) }
}
