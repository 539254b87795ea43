// How often a farmer who acted on the news still gained on arrival.
import ./history { Reading }

pub type Verdict = stayed | gained | lost | unjudged

// A trip that only breaks even didn't gain, so it's counted with those that lost.
pub fn verdict_of(reading: Reading) -> Verdict {
  claim (result == :stayed) == (not reading.is_open())
  claim (result == :gained) == (reading.is_open() and reading.actual is some(gain) and gain > 0)
  claim (result == :unjudged) == (reading.is_open() and reading.actual is none)

  if not reading.is_open() { return :stayed }
  gain = reading.actual else return :unjudged
  if gain > 0 { :gained } else { :lost }
}

// `promised` and `made` are the total gains of the trips that could be judged.
pub data Tally {
  gained: Int = 0,
  lost: Int = 0,
  unjudged: Int = 0,
  promised: Int = 0,
  made: Int = 0,
}

// The readings of the trips that were made and could be judged.
pub spec fn judged_in(readings: [Reading]) -> [Reading] {
  readings.filter(reading => reading.is_open() and reading.actual is not none)
}

pub fn Tally.of(readings: [Reading]) -> Tally {
  claim result.gained == readings.count(reading => verdict_of(reading) == :gained)
  claim result.lost == readings.count(reading => verdict_of(reading) == :lost)
  claim result.unjudged == readings.count(reading => verdict_of(reading) == :unjudged)

  // No trip is dropped, and none is counted twice.
  claim result.gained + result.lost + result.unjudged
    == readings.count(reading => reading.is_open())

  // Both totals are of the same trips, which are the ones that the means are divided among.
  claim result.gained + result.lost == judged_in(readings).size
  claim result.promised == judged_in(readings).sum(reading => reading.promised else 0)
  claim result.made == judged_in(readings).sum(reading => reading.actual else 0)

  var tally = Tally {}
  for at, reading in readings {
    invariant tally.promised == judged_in(readings[..at]).sum(it => it.promised else 0)
    invariant tally.made == judged_in(readings[..at]).sum(it => it.actual else 0)

    match verdict_of(reading) {
      :stayed => continue
      :gained => tally.gained += 1
      :lost => tally.lost += 1
      :unjudged => tally.unjudged += 1
    }

    if reading.promised is some(promised) and reading.actual is some(made) {
      tally.promised += promised
      tally.made += made
    }
  }

  tally
}

pub fn Tally.judged(self) -> Int { @gained + @lost }

pub fn Tally.trips(self) -> Int { @judged() + @unjudged }

pub fn Tally.percent_gained(self) -> Int? {
  claim is_percent(result, @gained, @gained + @lost)

  percent(@gained, @judged())
}

pub fn Tally.mean_promised(self) -> Int? {
  claim is_mean(result, @promised, @gained + @lost)

  rounded_ratio(@promised, @judged())
}

pub fn Tally.mean_made(self) -> Int? {
  claim is_mean(result, @made, @gained + @lost)

  rounded_ratio(@made, @judged())
}

// The nearest whole number to `total / count`, where a half rounds up. There's no mean of nothing.
spec fn is_mean(mean: Int?, total: Int, count: Int) -> Bool {
  if mean is some(nearest) { -count < 2 * (nearest * count - total) <= count } else { count == 0 }
}

// The nearest whole percentage, or else 1 or 99 where that would wrongly say none or all.
pub spec fn is_percent(share: Int?, part: Int, whole: Int) -> Bool {
  if 0 < 200 * part < whole {
    share == 1
  } else if 199 * whole <= 200 * part < 200 * whole {
    share == 99
  } else {
    is_mean(share, 100 * part, whole)
  }
}

// The nearest whole percentage, except that rounding never turns "nearly always" into 100%, or
// "hardly ever" into 0%.
pub fn percent(part: Size, whole: Size) -> Int? {
  require part <= whole
  claim (result is none) == (whole == 0)
  claim if result is some(share) {
    (share == 100) == (part == whole) and (share == 0) == (part == 0)
  }

  claim is_percent(result, part, whole)

  nearest = try rounded_ratio(100 * part, whole)
  if 0 < part < whole { nearest.clamp(1, 99) } else { nearest }
}

fn rounded_ratio(total: Int, count: Size) -> Int? {
  claim is_mean(result, total, count)

  if count == 0 { none } else { (2 * total + count).floor_div(2 * count) }
}
