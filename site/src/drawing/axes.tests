const first_of_june = 20_605  // In 2026

fn labels(days: Int) -> List<Text> {
  ticks(Period.between(first_of_june, first_of_june + days - 1)).map(tick => tick.label)
}

test "the dates go from days to years" {
  expect labels(3) == ["1 Jun", "Tue 2", "Wed 3"]
  expect labels(20) == ["1 Jun", "8 Jun", "15 Jun"]
  expect labels(100) == ["Jun", "Jul", "Aug", "Sep"]
  expect labels(400) == ["Jul", "Oct", "2027", "Apr", "Jul"]
  expect labels(9000) == ["2030", "2035", "2040", "2045", "2050"]
}

test "every second date has twice the room, and every fourth has four times" {
  days = Period.between(first_of_june - 1, first_of_june + 7)
  expect ticks(days).map(tick => tick.room) == [4, 1, 2, 1, 9, 1, 2, 1, 4]
}

test "a scale has round ends, and some height even with nothing to show" {
  expect Scale.holding([-2400, 6100]) == Scale { low: -3000, high: 7000 }
  expect Scale.holding([]) == Scale { low: 0, high: 10 }
  expect Scale { low: -100, high: 300 }.depth(0) == 75.0
}
