import time

const monday = 4

test "weekdays agree with the calendar" (date: time.Date) {
  expect weekday_of(date.day_number()) == date.weekday() - 1
}

test "the next market is never the one on the day itself" {
  twice_weekly = MarketDays { weekdays: [3, 0] }
  expect twice_weekly.first_after(monday - 1) == monday
  expect twice_weekly.first_after(monday) == monday + 3
  expect MarketDays { weekdays: [0] }.first_after(monday) == monday + 7
}

test "a town keeps its last market day" {
  var days = MarketDays { weekdays: [4] }
  expect not days.set(4, false)
  expect days.set(1, true) and days.set(1, true)
  expect days.weekdays == [1, 4]
  expect days.set(4, false)
  expect days.weekdays == [1]
}

test "a period has both of its ends, whichever comes first" {
  period = Period.between(9, 3)
  expect period.length() == 7
  expect period.overlaps(Period.between(9, 12)) and not period.overlaps(Period.between(10, 12))
}
