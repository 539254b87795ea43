fn figures_in(days: Str, hauling: Str, fare: Str) -> Change {
  written = Written { date: "2026-06-14", from: "Narok", to: "Bomet", days, hauling, fare }
  read_change(written, Map.of(["Bomet", "Narok"], name => (name, name))).change
}

test "a figure is read up to its limits, and nothing isn't a blank" {
  expect figures_in("90", "1,000,000", " 1200 ")
    == Change { travel_days: 90, haul_per_bag: 1_000_000, fare: 1200 }
  expect figures_in("0", "", " ") == Change { travel_days: 0 }
  expect figures_in("", "0", "") == Change { haul_per_bag: 0 }
  expect figures_in("", "", "0") == Change { fare: 0 }
  expect figures_in("", " ", "") fails Mistake.no_figure
}

test "a figure that could be misread is refused, and isn't taken for a blank" {
  bad = each(
    "-1",
    "2.5",
    "1.000",
    "4,50",
    "0,500",
    ",",
    "1e1",
    "1 0",
    "lots",
    "1000001",
    "9".repeat(20),
  )
  expect figures_in(bad, "1", "1") fails Mistake.days
  expect figures_in("1", bad, "1") fails Mistake.hauling
  expect figures_in("1", "1", bad) fails Mistake.fare
  expect figures_in("91", "", "") fails Mistake.days
}
