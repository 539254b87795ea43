const span = Period { first: 100, last: 499 }

test "zooming keeps the day that's under the pointer" {
  zoomed = Viewport.of(span).moved(span, 0.25, 0.0, 4.0)
  expect zoomed == Viewport { start: 175.0, days: 100.0 }
  expect zoomed.day_at(0.25) == 200 and zoomed.edge(200) == 0.25
  expect zoomed.day_at(-3.0) == 175 and zoomed.day_at(1.0) == 274
}

test "dragging to the right shows earlier days" {
  expect Viewport { start: 200.0, days: 100.0 }.moved(span, 0.5, 0.25, 1.0).start == 175.0
}

test "zooming past the limit doesn't slide the chart" {
  closest = Viewport { start: 200.0, days: fewest_days }
  expect closest.moved(span, 0.75, 0.0, 2.0) == closest
}

test "no gestures can lose the data" (length: u16, gestures: List<(u8, i8, u8)>) {
  days = Period.between(7, 7 + Int(length))
  var viewport = Viewport.of(days)
  for (anchor, shift, scale) in gestures {
    viewport = viewport.moved(days, F64(anchor) / 255.0, F64(shift) / 50.0, F64(scale) / 10.0)
    expect days.has(viewport.visible().first) and days.has(viewport.visible().last)
  }
}
