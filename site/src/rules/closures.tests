type Early = Int where 0 <= it <= 40
type Length = Int where 0 <= it <= 6

test "shut days and hold-ups match a walk through the calendar" (
  entered: List<(Early, Length)>,
  count: Length,
) {
  periods = entered.map(((first, more)) => Period { first, last: first + more })
  closures = Closures(periods)
  for day in -1..50 {
    expect closures.has(day) == periods.any(it => it.has(day))
    var known = day
    while periods.any(it => it.first <= day and it.has(known + 1)) { known += 1 }

    expect closures.shut_until(day) == known
    if closures.has(day) { continue }

    var today = day, left = Int(count)
    while left > 0 {
      today += 1
      if not periods.any(it => it.has(today)) { left -= 1 }
    }

    expect closures.after_open_days(day, count) == today
  }
}

test "closures that touch, overlap or hold one another are one" {
  closures =
    Closures([(9, 9), (1, 6), (2, 3), (7, 7), (6, 7)].map(((a, b)) => Period.between(a, b)))
  expect closures.periods == [Period.between(1, 7), Period.between(9, 9)]
  expect [0, 1, 2].map(count => closures.after_open_days(0, count)) == [0, 8, 10]
}

test "a closure isn't known of until it begins, even if it's joined to one that has" {
  closures = Closures([(7, 8), (1, 6), (2, 3), (4, 7)].map(((a, b)) => Period.between(a, b)))
  expect [0, 1, 3, 4, 6, 7, 9].map(day => closures.shut_until(day)) == [0, 6, 6, 7, 7, 8, 9]
}
