// Days, and the days of the week on which a town holds its market.
import json { Json }
import time

// A day is a count from 1 January 1970.
pub type Day = Int

// Monday is 0.
pub type Weekday = Int where 0 <= it <= 6

pub fn weekday_of(day: Day) -> Weekday {
  (day.floor_mod(7) + 3) % 7  // Day 0 was a Thursday.
}

pub proof fn weekdays_follow_the_calendar(date: time.Date) {
  claim weekday_of(date.day_number()) == date.weekday() - 1
}

pub data MarketDays is Json { weekdays: List<Weekday> } where not weekdays.is_empty()

// The guess from how many quotes fell on each weekday. It's those with at least a quarter as many
// as the busiest, so that a stray date doesn't make a market day.
pub fn MarketDays.guess(counts: [Size; 7]) -> MarketDays {
  claim every weekday: Weekday {
    result.weekdays.has(weekday) == every other: Weekday { 4 * counts[weekday] >= counts[other] }
  }

  most = counts.max() else panic("a week has days")
  var weekdays = List<Weekday>()
  for weekday in 0..7 {
    if 4 * counts[weekday] >= most { weekdays.push(weekday) }
  }

  MarketDays { weekdays }
}

pub fn MarketDays.has(self, day: Day) -> Bool {
  // Day 4 was a Monday.
  claim result == any weekday in @weekdays { (day - 4 - weekday) % 7 == 0 }

  @weekdays.has(weekday_of(day))
}

pub fn MarketDays.first_after(self, day: Day) -> Day {
  claim day < result <= day + 7 and @has(result)
  claim every earlier in day + 1..result { not @has(earlier) }

  for next in day + 1..day + 7 {
    if @has(next) { return next }
  }

  day + 7
}

// Returns false, and changes nothing, if that would leave the town with no market day.
pub fn MarketDays.set(edit self, weekday: Weekday, is_held: Bool) -> ignorable Bool {
  claim result == (is_held or any other in old @weekdays { other != weekday })
  claim if result { @weekdays.has(weekday) == is_held } else { identical(self, old self) }
  claim every other: Weekday {
    other == weekday or @weekdays.has(other) == (old @weekdays).has(other)
  }

  var weekdays = @weekdays.filter(other => other != weekday)
  if is_held { weekdays.push(weekday) }
  if weekdays.is_empty() { return false }
  @weekdays = weekdays.sorted()
  true
}

// A run of days, with both of its ends.
pub data Period { first: Day, last: Day } where first <= last

pub fn Period.between(a: Day, b: Day) -> Period { Period { first: min(a, b), last: max(a, b) } }

pub fn Period.has(self, day: Day) -> Bool { @first <= day <= @last }

pub fn Period.length(self) -> Int { @last - @first + 1 }

pub fn Period.nearest(self, day: Day) -> Day { day.clamp(@first, @last) }

pub fn Period.overlaps(self, other: Period) -> Bool {
  @first <= other.last and other.first <= @last
}
