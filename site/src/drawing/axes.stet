// The chart's dates, and the range of shillings up the side of each lane.
import ../rules/calendar { Day, Period, weekday_of }
import ../words

pub data Tick { key day: Day, label: Text }

const most_ticks = 12

type Interval = daily | weekly | months(Int)

// Labels the finest interval that leaves them room.
pub fn ticks(period: Period) -> List<Tick> {
  interval = interval_for(period.length())
  var found = List<Tick>()
  for day in period.first..=period.last {
    if label_for(day, interval) is some(label) { found.push(Tick { day, label }) }
  }

  found
}

fn interval_for(days: Int) -> Interval {
  if days <= 15 { return :daily }
  if days <= 7 * most_ticks { return :weekly }
  :months([1, 3, 6, 12, 24, 60].first_where(months => days <= 31 * months * most_ticks) else 240)
}

fn label_for(day: Day, interval: Interval) -> Text? {
  date = words.date_of(day)
  match interval {
    :daily if date.day == 1 => words.day_and_month(day)
    :daily => "{words.weekday_names[weekday_of(day)]} {date.day}"
    :weekly if weekday_of(day) == 0 => words.day_and_month(day)
    :months(step) if date.day == 1 and (date.year * 12 + date.month - 1) % step == 0 => {
      if date.month == 1 { "{date.year}" } else { words.month(day) }
    }
    else => none
  }
}

pub data Scale { low: Int, high: Int } where low < high

// A range with round ends that holds all the amounts.
pub fn Scale.holding(amounts: [Int]) -> Scale {
  claim every amount in amounts { result.low <= amount <= result.high }

  least = amounts.min() else 0
  most = amounts.max() else 0
  step = round_step(most - least)
  low = least - least.floor_mod(step)
  Scale { low, high: max(most + (-most).floor_mod(step), low + step) }
}

fn round_step(spread: Int) -> Int {
  claim result >= 1

  var step = 10
  while step * 50 < spread { step *= 10 }

  step
}

// How far down the lane an amount is, in percent.
pub fn Scale.depth(self, amount: Int) -> F64 { 100.0 * F64(@high - amount) / F64(@high - @low) }
