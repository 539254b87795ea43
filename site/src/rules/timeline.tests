test "a figure holds from its own day until the next step, whatever order they came in" {
  fare = Timeline(100, [Step { day: 20, value: 300 }, Step { day: 10, value: 200 }])
  expect [9, 10, 19, 20, 9000].map(day => fare.on(day)) == [100, 200, 200, 300, 300]
  expect Timeline(100, []).on(5) == 100
}
