// How long the chances lasted, and what it cost to hesitate.
import ./calendar { Period }
import ./history { History, Reading }
import ./tally { Tally, is_percent, percent }

pub const longest_wait = 21

// A chance carries on through this many stale days in a row, if fresh news follows them. For a
// chance, a day when the road is shut counts as a stale one.
pub const longest_stale_run = 30

pub table Ending | label: Str {
  gap_closed     | "Gap closed"
  went_stale     | "News went stale"
  road_shut      | "Road shut"
  still_open     | "Still open"
}

// Nobody saw what became of such a chance's gap.
pub fn Ending.is_unseen(self) -> Bool { self is :went_stale | :road_shut }

// A route's gap, followed through stale news, so its `period` may hold days that aren't open.
// `aftermath` has the readings from its first day to `longest_wait` days later, whether or not it
// lasted that long, or fewer if the history ends first.
pub data Chance {
  period: Period,
  ending: Ending,
  best_promise: Int,
  tally: Tally,
  aftermath: List<Reading>,
}

pub fn chances_in(history: History) -> List<Chance> {
  // Every open day is in a chance. They're in order and never touch, so it's in only one.
  claim every i, reading in history.readings {
    not reading.is_open() or any chance in result {
      chance.period.first <= history.first + i <= chance.period.last
    }
  }

  claim every i in 1..result.size { result[i - 1].period.last + 1 < result[i].period.first }
  claim every chance in result { is_described(chance, history) }

  // A chance is never said to have closed while the news still says to go.
  claim every chance in result {
    next = chance.period.last + 1 - history.first
    chance.ending != :gap_closed or (history.readings[next].promised is some(gain) and gain <= 0)
  }

  var found = List<Chance>()
  for i, reading in history.readings {
    day = history.first + i
    is_taken = found.last() is some(chance) and day <= chance.period.last
    if reading.is_open() and not is_taken { found.push(chance_from(history, i)) }
  }

  found
}

// Whether the readings from `first` to just before `next` are all of one chance. A day is stale or
// shut if it has no promise.
spec fn is_one_chance(readings: [Reading], first: Int, next: Int) -> Bool {
  if not (0 <= first < next <= readings.size) { return false }

  // It opens on an open day, and holds no news of a loss, nor more than 30 stale days in a row.
  readings[first].is_open()
    and (every i in first..next { readings[i].is_open() or readings[i].promised is none })
    and (every i in first..next {
      any open in first..=i { i - open <= 30 and readings[open].is_open() }
    })
    // It ends before news of no gain. Otherwise it ends on an open day, with no news in the
    // next 31.
    and if next < readings.size and readings[next].promised is some(gain) {
      gain <= 0
    } else {
      readings[next - 1].is_open()
        and every i in next..min(next + 31, readings.size) { readings[i].promised is none }
    }
}

// Whether all that a chance says is what the history has for its days.
pub spec fn is_described(chance: Chance, history: History) -> Bool {
  readings = history.readings
  (first, next) = (chance.period.first - history.first, chance.period.last + 1 - history.first)
  if not is_one_chance(readings, first, next) { return false }

  during = readings[first..next]
  is_unseen = next < readings.size and readings[next].promised is none
  (chance.ending == :still_open) == (next == readings.size)
    and (chance.ending == :went_stale) == (is_unseen and not readings[next].is_shut)
    and (chance.ending == :road_shut) == (is_unseen and readings[next].is_shut)
    and during.any(day => day.promised == chance.best_promise)
    and during.all(day => (day.promised else 0) <= chance.best_promise)
    and chance.tally == Tally.of(during)
    // That's the day when it opened, and three weeks more.
    and chance.aftermath == readings[first..min(first + 22, readings.size)]
}

fn chance_from(history: History, place: Size) -> Chance {
  proved require place < history.readings.size and history.readings[place].is_open()
  claim result.period.first == history.first + place and is_described(result, history)

  onward = history.readings[place..]
  during = onward[..days_lasted(history.readings, place)]
  Chance {
    period: Period { first: history.first + place, last: history.first + place + during.size - 1 },
    ending: ending_before(onward.get(during.size)),
    best_promise: during.filter_map(reading => reading.promised).max() else panic("it's open"),
    tally: Tally.of(during),
    aftermath: onward[..min(onward.size, longest_wait + 1)],
  }
}

fn days_lasted(readings: [Reading], first: Size) -> Int {
  proved require first < readings.size and readings[first].is_open()
  claim is_one_chance(readings, first, first + result)

  var last_open = first
  for i in first + 1..readings.size {
    stale_days = i - last_open - 1
    if stale_days > longest_stale_run { break }
    gain = readings[i].promised else continue
    if gain <= 0 { return i - first }
    last_open = i
  }

  last_open + 1 - first
}

fn ending_before(next_day: Reading?) -> Ending {
  reading = next_day else return :still_open
  if reading.promised is not none { return :gap_closed }
  if reading.is_shut { :road_shut } else { :went_stale }
}

// The fewest days within which half of the chances were seen to close. There's no such number if
// most of them are still open, went stale or ended with a shut road.
pub fn half_life(chances: [Chance]) -> Int? {
  spec over = chances.count(chance => chance.ending == :gap_closed)
  claim (result is none) == (chances.is_empty() or 2 * over < chances.size)
  claim if result is some(days) {
    2 * closed_within(chances, days) >= chances.size
      and 2 * closed_within(chances, days - 1) < chances.size
  }

  // Nobody is told that half were gone by a day that most of them may have outlasted.
  claim if result is some(days) { 2 * outlasting(chances, days) <= chances.size }

  closed = chances.filter(chance => chance.ending == :gap_closed)
  if closed.is_empty() or 2 * closed.size < chances.size { return none }
  lengths = closed.map(chance => chance.period.length()).sorted()
  middle = (chances.size - 1) / 2
  proof place_counts_the_shorter(lengths, middle)
  prove closed_within(chances, lengths[middle]) == lengths.count(it => it <= lengths[middle])
  prove closed_within(chances, lengths[middle] - 1) == lengths.count(it => it < lengths[middle])
  lengths[middle]
}

// Whichever of a route's chances are counted, half are said to be gone only if fresh news showed
// that their trips no longer paid.
pub proof fn silence_closes_nothing(history: History, counted: [Chance]) {
  require every chance in counted { chances_in(history).has(chance) }
  claim if half_life(counted) is some(days) {
    2 * counted.count(it => was_seen_not_to_pay(history, it.period.first, days)) >= counted.size
  }

  days = half_life(counted) else return
  prove every it in counted {
    it.ending != :gap_closed
      or it.period.last - it.period.first + 1 > days
      or was_seen_not_to_pay(history, it.period.first, days)
  }
}

spec fn was_seen_not_to_pay(history: History, opened: Int, within: Int) -> Bool {
  any i, reading in history.readings {
    opened < history.first + i <= opened + within and reading.promised is some(gain) and gain <= 0
  }
}

// In a sorted list, an item's place says how many are no longer than it, and how many are shorter.
proof fn place_counts_the_shorter(lengths: [Int], place: Int) {
  require 0 <= place < lengths.size
  require every later in 0..lengths.size {
    every earlier in 0..later { lengths[earlier] <= lengths[later] }
  }

  claim lengths.count(it => it <= lengths[place]) > place
  claim lengths.count(it => it < lengths[place]) <= place
}

spec fn closed_within(chances: [Chance], days: Int) -> Int {
  chances.count(it => it.ending == :gap_closed and it.period.last - it.period.first + 1 <= days)
}

spec fn outlasting(chances: [Chance], days: Int) -> Int {
  chances.count(it => it.ending != :gap_closed or it.period.first + days <= it.period.last)
}

// How things stood for a farmer who left `days` after a chance opened, whatever the news was by
// then. A percentage is none if there's nothing to count.
pub data Wait { key days: Size, percent_open: Int?, percent_gained: Int? }

pub fn Wait.of(chances: [Chance], days: Size) -> Wait {
  claim result.days == days

  // Of the chances that were followed that far, the share that still had that day. One that went
  // stale, or ended with a shut road, is followed only to its last day.
  claim is_percent(
    result.percent_open,
    chances.count(it => days < it.aftermath.size and it.period.first + days <= it.period.last),
    chances.count(
      it => days < it.aftermath.size
        and (it.ending is :gap_closed | :still_open or it.period.first + days <= it.period.last)
    ),
  )

  // Of those whose trip on that day can be judged, the share that did better than break even.
  claim is_percent(
    result.percent_gained,
    chances.count(
      it => days < it.aftermath.size and it.aftermath[days].actual is some(gain) and gain > 0
    ),
    chances.count(it => days < it.aftermath.size and it.aftermath[days].actual is not none),
  )

  seen = chances.count(
    it => days < it.aftermath.size and (not it.ending.is_unseen() or days < it.period.length())
  )
  open = chances.count(chance => days < min(chance.period.length(), chance.aftermath.size))
  gains = chances.filter_map(chance => chance.aftermath.get(days)?.actual)
  Wait {
    days,
    percent_open: percent(open, seen),
    percent_gained: percent(gains.count(gain => gain > 0), gains.size),
  }
}
