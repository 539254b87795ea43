// How long the chances lasted, and what it cost to hesitate.
import ./calendar { Period }
import ./history { History, Reading }
import ./tally { Tally, percent }

pub const longest_wait = 21

pub table Ending | label: Str {
  gap_closed     | "Gap closed"
  went_stale     | "News went stale"
  still_open     | "Still open"
}

// One stretch of a route. `aftermath` has the readings from its first day to `longest_wait` days
// later, whether or not it lasted that long, or fewer if the history ends first.
pub data Chance {
  period: Period,
  ending: Ending,
  best_promise: Int,
  tally: Tally,
  aftermath: List<Reading>,
}

pub fn chances_in(history: History) -> List<Chance> {
  history.stretches().map(period => describe(history, period))
}

fn describe(history: History, period: Period) -> Chance {
  onward = history.readings[period.first - history.first..]
  during = onward[..period.length()]
  Chance {
    period,
    ending: ending_before(onward.get(period.length())),
    best_promise: during.filter_map(reading => reading.promised).max() else panic("it's open"),
    tally: Tally.of(during),
    aftermath: onward[..min(onward.size, longest_wait + 1)],
  }
}

fn ending_before(next_day: Reading?) -> Ending {
  reading = next_day else return :still_open
  if reading.promised is none { :went_stale } else { :gap_closed }
}

// The fewest days within which half of the chances had closed. One that's still open has no length
// yet, and is left out.
pub fn half_life(chances: [Chance]) -> Int? {
  closed = chances.filter(chance => chance.ending != :still_open)
  if closed.is_empty() { return none }
  closed.map(chance => chance.period.length()).sorted()[(closed.size - 1) / 2]
}

// How things stood for a farmer who left `days` after a chance opened, whatever the news was by
// then. A percentage is none if there's nothing to count.
pub data Wait { key days: Size, percent_open: Int?, percent_gained: Int? }

pub fn Wait.of(chances: [Chance], days: Size) -> Wait {
  seen = chances.count(chance => days < chance.aftermath.size)
  open = chances.count(chance => days < min(chance.period.length(), chance.aftermath.size))
  gains = chances.filter_map(chance => chance.aftermath.get(days)?.actual)
  Wait {
    days,
    percent_open: percent(open, seen),
    percent_gained: percent(gains.count(gain => gain > 0), gains.size),
  }
}
