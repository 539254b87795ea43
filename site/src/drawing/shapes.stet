// The chart's SVG paths. Across, they count days from the first that's visible, and down, they
// count percent of the lane.
import ../rules/calendar { Day, Period }
import ../rules/history { Reading }
import ../rules/market { Market, Quote }
import ../rules/tally { Verdict, verdict_of }
import ./axes { Scale }

// A price line is broken where its town went longer than this with no quote.
const longest_silence = 14

fn y(scale: Scale, amount: Int) -> Text { scale.depth(amount).to_fixed(1) }

fn band(from: Int, to: Int) -> Text { "M{from} 0H{to}V100H{from}Z" }

pub fn shading(stretches: [Period], visible: Period) -> Text {
  shown = stretches.filter(stretch => stretch.overlaps(visible))
  shown.map(it => band(it.first - visible.first, it.last + 1 - visible.first)).join("")
}

// A band over each run of days that `matches`.
pub fn bands(readings: [Reading], matches: fn(Reading) -> Bool) -> Text {
  var path = "", start = 0
  for i in 0..=readings.size {
    if i < readings.size and matches(readings[i]) { continue }
    if start < i { path.add(band(start, i)) }
    start = i + 1
  }

  path
}

// A pin near the top of the lane where each of the days begins, as its head and its stem.
pub fn pins(days: [Day], visible: Period) -> (Text, Text) {
  places = days.filter(day => visible.has(day)).map(day => day - visible.first)
  (places.map(at => "M{at} 8h0").join(""), places.map(at => "M{at} 8V40").join(""))
}

// The promised gain, which holds level from one piece of news to the next, and breaks off while the
// news is stale or the road is shut.
pub fn gap_line(readings: [Reading], scale: Scale) -> Text {
  var path = ""
  for i, reading in readings {
    gain = reading.promised else continue
    before = readings.get(i - 1)?.promised
    if before is none {
      path.add("M{i} {y(scale, gain)}")
    } else if before != gain {
      path.add("V{y(scale, gain)}")
    }

    if readings.get(i + 1)?.promised != gain { path.add("H{i + 1}") }
  }

  path
}

// The area between that line and zero, wherever the line is above it.
pub fn gap_area(readings: [Reading], scale: Scale) -> Text {
  var path = "M0 {y(scale, 0)}", level = 0
  for i, reading in readings {
    gain = max(reading.promised else 0, 0)
    if gain != level { path.add("H{i}V{y(scale, gain)}") }
    level = gain
  }

  "{path}H{readings.size}V{y(scale, 0)}Z"
}

// A line of no length is drawn as its round cap, which stays round however the lane is stretched.
fn dot(day: Int, down: Str) -> Text { "M{F64(day) + 0.5} {down}h0" }

// For each trip with this verdict, a dot at what it made, and a stem from what it was promised.
pub fn results(readings: [Reading], verdict: Verdict, scale: Scale) -> (Text, Text) {
  var dots = "", stems = ""
  for i, reading in readings {
    if verdict_of(reading) != verdict { continue }
    (some(promised), some(made)) = (reading.promised, reading.actual) else continue
    dots.add(dot(i, y(scale, made)))
    stems.add("M{F64(i) + 0.5} {y(scale, promised)}V{y(scale, made)}")
  }

  (dots, stems)
}

// A scale that holds zero and every promise, and the trips' results too if they're to be drawn.
pub fn gap_scale(readings: [Reading], has_results: Bool) -> Scale {
  var amounts = readings.filter_map(reading => reading.promised)
  amounts.push(0)
  if has_results {
    amounts.append(readings.filter(it => it.is_open()).filter_map(it => it.actual))
  }

  Scale.holding(amounts)
}

// A dot for each market day that has a quote, or else for each that has none.
pub fn market_days(market: Market, visible: Period, is_quoted: Bool) -> Text {
  var path = ""
  for day in visible.first..=visible.last {
    if market.is_held(day) and (market.quote_on(day) is not none) == is_quoted {
      path.add(dot(day - visible.first, "50"))
    }
  }

  path
}

// The visible quotes, and those just outside that a price line may run on to.
pub fn quotes_near(market: Market, visible: Period) -> List<Quote> {
  market.quotes.filter(
    it => visible.first - longest_silence <= it.day <= visible.last + longest_silence
  )
}

// The price of a standard bag.
pub fn price_line(quotes: [Quote], visible: Period, scale: Scale) -> Text {
  var path = ""
  for i, quote in quotes {
    (day, down) = (quote.day - visible.first, y(scale, quote.value(1)))
    is_joined = i > 0 and quote.day - quotes[i - 1].day <= longest_silence
    path.add(if is_joined { "L{F64(day) + 0.5} {down}" } else { dot(day, down) })
  }

  path
}

pub fn price_dots(quotes: [Quote], visible: Period, scale: Scale) -> Text {
  quotes.map(quote => dot(quote.day - visible.first, y(scale, quote.value(1)))).join("")
}
