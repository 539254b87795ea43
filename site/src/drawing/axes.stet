// The chart's dates, and the range of shillings up the side of each lane.
import time

import ../rules/calendar { Day, Period, weekday_of }
import ../words

// A date is shown only where `room` days are wider than the widest label.
pub data Tick { key day: Day, label: Text, room: Int }

// A narrow chart leaves out the lowest ranks first.
data Mark { day: Day, label: Text, rank: Int }

const most_ticks = 12

type Interval = daily | weekly | months(Int)

// Labels the finest interval that a wide chart has room for.
pub fn ticks(period: Period) -> List<Tick> {
  // Any two that both have room enough to be shown are at least that far apart.
  claim every a in result {
    every b in result { a.day >= b.day or min(a.room, b.room) <= b.day - a.day }
  }

  interval = interval_for(period.length())
  var marks = List<Mark>()
  for day in period.first..=period.last {
    if label_for(day, interval) is some(label) {
      marks.push(Mark { day, label, rank: rank_of(day, interval) })
    }
  }

  marks.map(mark => Tick {
    day: mark.day,
    label: mark.label,
    room: distance_to_rival(mark, marks) else period.length(),
  })
}

fn distance_to_rival(mark: Mark, marks: [Mark]) -> Int? {
  rivals = marks.filter(other => other.day != mark.day and other.rank >= mark.rank)
  rivals.map(rival => (rival.day - mark.day).abs()).min()
}

// Every second date outranks its neighbors, every fourth outranks those, and so on. They're counted
// along the calendar, so the same ones stay as the chart is dragged, and years are among them.
fn rank_of(day: Day, interval: Interval) -> Int {
  count = match interval {
    :daily => day
    :weekly => day / 7
    :months(step) => months_to(words.date_of(day)) / step
  }

  count.trailing_zeros()
}

fn months_to(date: time.Date) -> Int { date.year * 12 + date.month - 1 }

fn interval_for(days: Int) -> Interval {
  if days <= 15 { return :daily }
  if days <= 7 * most_ticks { return :weekly }
  :months([1, 3, 6, 12, 24, 60].first_where(months => days <= 31 * months * most_ticks) else 240)
}

fn label_for(day: Day, interval: Interval) -> Text? {
  date = words.date_of(day)
  match interval {
    :daily if date.day == 1 => words.day_and_month(day)
    :daily => "{words.weekday_names[weekday_of(day)]} {date.day}"
    :weekly if weekday_of(day) == 0 => words.day_and_month(day)
    :months(step) if date.day == 1 and months_to(date) % step == 0 => {
      if date.month == 1 { "{date.year}" } else { words.month(day) }
    }
    else => none
  }
}

pub data Scale { low: Int, high: Int } where low < high

// A range with round ends that holds all the amounts.
pub fn Scale.holding(amounts: [Int]) -> Scale {
  claim every amount in amounts { result.low <= amount <= result.high }

  least = amounts.min() else 0
  most = amounts.max() else 0
  step = round_step(most - least)
  low = least - least.floor_mod(step)
  Scale { low, high: max(most + (-most).floor_mod(step), low + step) }
}

fn round_step(spread: Int) -> Int {
  claim result >= 1

  var step = 10
  while step * 50 < spread { step *= 10 }

  step
}

// How far down the lane an amount is, in percent.
pub fn Scale.depth(self, amount: Int) -> F64 { 100.0 * F64(@high - amount) / F64(@high - @low) }
