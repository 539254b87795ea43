// A route's trips for every day, and the stretches of days when the news said to go.
import ./calendar { Day, Period }
import ./trip { Farmer, Route }

// The gain that was promised to a farmer who left on some day, and the gain that was really made.
// A day when the road is shut has neither.
pub data Reading { promised: Int? = none, actual: Int? = none, is_shut: Bool = false }

pub fn Reading.is_open(self) -> Bool { @promised is some(gain) and gain > 0 }

pub fn Reading.is_stale(self) -> Bool { @promised is none and not @is_shut }

pub data History { first: Day, readings: List<Reading> }

pub fn History.of(route: Route, farmer: Farmer, span: Period) -> History {
  claim result.first == span.first and result.readings.size == span.last - span.first + 1
  claim every i, reading in result.readings { reading == reading_of(route, farmer, span.first + i) }

  var readings = List<Reading>()
  for i in 0..span.length() { readings.push(reading_of(route, farmer, span.first + i)) }

  History { first: span.first, readings }
}

fn reading_of(route: Route, farmer: Farmer, day: Day) -> Reading {
  claim result.is_shut == route.closures.has(day)
  claim result.is_open() == (route.trip(farmer, day) is some(trip) and trip.is_opportunity())
  claim result.promised == route.trip(farmer, day)?.promised?.gain
  claim result.actual == route.trip(farmer, day)?.actual?.gain

  trip = route.trip(farmer, day) else return Reading { is_shut: true }
  Reading { promised: trip.promised?.gain, actual: trip.actual?.gain }
}

// Nothing is known of a day outside the history.
pub fn History.on(self, day: Day) -> Reading {
  claim if @first <= day < @first + @readings.size {
    result == @readings[day - @first]
  } else {
    result.promised is none and result.actual is none and not result.is_shut
  }

  @readings.get(day - @first) else Reading {}
}

pub fn History.during(self, period: Period) -> List<Reading> {
  claim result.size == period.last - period.first + 1
  claim every i, reading in result { reading == @on(period.first + i) }

  List.filled_by(period.length(), i => @on(period.first + i))
}

pub fn History.stretches(self) -> List<Period> {
  // Every open day is in a stretch, and no other day is.
  claim every i, reading in @readings {
    reading.is_open() == (any stretch in result { stretch.first <= @first + i <= stretch.last })
  }

  claim every stretch in result {
    @first <= stretch.first and stretch.last < @first + @readings.size
  }

  // They're in order and never touch, so one stretch is never drawn as two.
  claim every i in 1..result.size { result[i - 1].last + 1 < result[i].first }

  var found = List<Period>()
  for i, reading in @readings {
    if not reading.is_open() { continue }
    day = @first + i
    if not found.is_empty() and found[found.size - 1].last == day - 1 {
      found[found.size - 1].last = day
    } else {
      found.push(Period { first: day, last: day })
    }
  }

  found
}
