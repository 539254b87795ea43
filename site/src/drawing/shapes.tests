import ../rules/closures { Closures }
import ../rules/fixtures { history_of, market_of }

const scale = Scale { low: -50, high: 50 }

fn readings() -> List<Reading> {
  history_of([(20, 40), (20, -30), (-10, 900), (none, none), (30, none)]).readings
}

test "the gap steps at each piece of news, and is filled only above zero" {
  expect gap_line(readings(), scale) == "M0 30.0H2V60.0H3M4 20.0H5"
  expect gap_area(readings(), scale) == "M0 50.0H0V30.0H2V50.0H4V20.0H5V50.0Z"
}

test "a run of days is one band" {
  expect bands(readings(), reading => reading.is_open()) == "M0 0H2V100H0ZM4 0H5V100H4Z"
  expect shading([Period.between(1, 3), Period.between(9, 12)], Period.between(10, 20))
    == "M-1 0H3V100H-1Z"
}

test "results are drawn, and given room, only for the trips that were made" {
  expect results(readings(), :gained, scale) == ("M0.5 10.0h0", "M0.5 30.0V10.0")
  expect results(readings(), :lost, scale) == ("M1.5 80.0h0", "M1.5 30.0V80.0")
  expect gap_scale(readings(), true) == Scale { low: -30, high: 40 }
  expect gap_scale(readings(), false) == Scale { low: -10, high: 30 }
}

test "a price line doesn't bridge a long silence" {
  quotes = market_of([0], [(4, 10), (18, 20), (39, 30)]).quotes
  expect price_line(quotes, Period.between(5, 40), scale) == "M-0.5 40.0h0L13.5 30.0M34.5 20.0h0"
}

test "a market day with no quote is told apart" {
  market = market_of([0], [(4, 10), (18, 20)])
  expect market_days(market, Period.between(4, 18), true) == "M0.5 50h0M14.5 50h0"
  expect market_days(market, Period.between(4, 18), false) == "M7.5 50h0"
}

test "a shut day isn't drawn as a market day" {
  open = market_of([0], [(4, 10), (18, 20)])
  market = Market(:set(open.days), Closures([Period.between(11, 18)]), open.quotes)
  expect market_days(market, Period.between(4, 18), true) == "M0.5 50h0"
  expect market_days(market, Period.between(4, 18), false) == ""
}
