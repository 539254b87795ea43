import test_tabs { BrowserTab, css, open_tab }

import ../june { with_narok_road_shut }
import ../steps { add_narok_change, figures, open_june, open_with }

with test_tabs

fn path(tab: BrowserTab, lane: Str, shape: Str) -> Text {
  tab.attribute(css("[aria-label='{lane}'] {shape}"), "d") else panic("a path has a shape")
}

// The days that each band covers, from its first to its last. The chart's first day counts as 1, so
// they're days of June until it's zoomed.
fn days_under(tab: BrowserTab, town: Str, shape: Str) -> List<(Int, Int)> {
  path(tab, "Gap to {town}", shape).split('M').list().filter_map(band => {
    (from, some(rest)) = band.cut_text(" 0H") else return none
    ((try from.to_int()) + 1, try rest.cut('V').0.to_int())
  })
}

test "each lane shades the days that were worth going, and grays the stale ones" {
  tab = open_june()
  expect days_under(tab, "Kisii", ".stretches") == [(3, 9), (17, 23)]
  expect days_under(tab, "Kisii", ".stale") == [(1, 2), (24, 29)]
  expect days_under(tab, "Narok", ".stretches") == [(11, 24)]
  expect days_under(tab, "Narok", ".stale") == [(1, 3)]
}

test "the ribbon shows what came of leaving on each of those days" {
  tab = open_june()
  expect days_under(tab, "Kisii", ".ribbon .gained") == [(3, 3)]
  expect days_under(tab, "Kisii", ".ribbon .lost") == [(4, 9)]
  expect days_under(tab, "Narok", ".ribbon .gained") == [(11, 14)]
  expect days_under(tab, "Narok", ".ribbon .unjudged") == [(22, 24)]
}

test "the gap is drawn to the scale beside it" {
  tab = open_june()
  expect tab.texts(css("[aria-label='Gap to Narok'] .level")) == ["+5,000", "0", "−2,000"]
  expect path(tab, "Gap to Narok", ".gap-line") == "M3 82.9H7V97.1H10V7.1H17V45.7H24V84.3H29"
  expect path(tab, "Gap to Narok", ".results.gained")
    == "M10.5 45.7h0M11.5 45.7h0M12.5 45.7h0M13.5 45.7h0"
  expect path(tab, "Gap to Kisii", ".missed") == "M18.5 50h0M22.5 50h0M25.5 50h0"
}

test "quotes by the tin are drawn as the price of a bag" {
  tab = open_june()
  expect tab.texts(css(".prices .level")) == ["4,100", "3,550", "3,000"]

  // These are 3,600, 3,420, 3,240, 3,150 and 4,050.
  expect path(tab, "Prices", ".town-1 .price-line")
    == "M1.5 45.5h0L4.5 61.8L8.5 78.2L11.5 86.4L15.5 4.5"
}

test "a lane has its own town's market days, and a bar of its own trips" {
  tab = open_june()
  expect path(tab, "Gap to Narok", ".quoted") == "M2.5 50h0M9.5 50h0M16.5 50h0M23.5 50h0"
  for (verdict, trips) in [("gained", 4), ("lost", 7), ("unjudged", 3)] {
    part = css("[aria-label='Gap to Narok'] .bar .{verdict}")
    expect tab.attribute(part, "style") == "flex-grow: {trips};"
  }
}

test "every mark stays on its own day when the chart is zoomed" {
  tab = open_june()
  tab.type("First day in view", "20614")  // 10 June
  expect days_under(tab, "Kisii", ".stale") == [(15, 20)]
  expect days_under(tab, "Narok", ".ribbon .gained") == [(2, 5)]
  expect days_under(tab, "Narok", ".ribbon .lost") == [(6, 12)]
  expect path(tab, "Gap to Narok", ".gap-line") == "M0 97.1H1V7.1H8V45.7H15V84.3H20"
  expect path(tab, "Gap to Narok", ".gap-area") == "M0 71.4H1V7.1H8V45.7H15V71.4H20V71.4Z"
  expect path(tab, "Gap to Narok", ".results.lost")
    == [5, 6, 7, 8, 9, 10, 11].map(day => "M{day}.5 84.3h0").join("")
  expect path(tab, "Gap to Narok", ".stems.gained")
    == [1, 2, 3, 4].map(day => "M{day}.5 7.1V45.7").join("")
  expect path(tab, "Gap to Narok", ".quoted") == "M0.5 50h0M7.5 50h0M14.5 50h0"
  expect path(tab, "Gap to Kisii", ".missed") == "M9.5 50h0M13.5 50h0M16.5 50h0"
  expect path(tab, "Prices", ".town-1 .price-line")
    == "M-7.5 45.5h0L-4.5 61.8L-0.5 78.2L2.5 86.4L6.5 4.5"
  expect path(tab, "Prices", ".town-1 .price-dots")
    == "M-7.5 45.5h0M-4.5 61.8h0M-0.5 78.2h0M2.5 86.4h0M6.5 4.5h0"

  // It's the cursors that choose which trips are counted, and not the zoom.
  expect figures(tab) == ["5", "13", "10", "+2,806", "−294"]
}

fn days_in_all_lanes(tab: BrowserTab, shape: Str) -> Int {
  ["Kisumu", "Nairobi", "Kitui", "Lodwar"]
    .flat_map(town => days_under(tab, town, shape))
    .sum(((first, last)) => last - first + 1)
}

test "over the sample's six years, there's a shaded day for each trip that the headline counts" {
  set_time_limit(120s)
  tab = open_tab("/")
  trips = ["gained", "lost", "unjudged"].map(it => days_in_all_lanes(tab, ".ribbon .{it}"))
  expect trips.all(count => count > 0)
  expect figures(tab)[..3] == trips.map(count => count.with_commas())
  expect days_in_all_lanes(tab, ".stretches") == trips.sum()
}

test "a lane marks its own road's shut days, apart from the stale ones" {
  tab = open_with(with_narok_road_shut(3, 12))
  expect days_under(tab, "Narok", ".shut") == [(3, 12)]
  expect days_under(tab, "Narok", ".stale") == [(1, 2)]
  expect days_under(tab, "Narok", ".stretches") == [(13, 24)]
  expect days_under(tab, "Narok", ".ribbon .gained") == [(13, 14)]
  expect path(tab, "Gap to Narok", ".gap-line").starts_with("M12 ")
  expect days_under(tab, "Kisii", ".shut").is_empty()
  expect tab.texts(css(".legend li"))[2..5]
    == ["Stale news", "Road shut", "Road’s days or costs changed"]

  tab.type("First day in view", "20614")  // 10 June
  expect days_under(tab, "Narok", ".shut") == [(1, 3)]
}

test "a lane has one pin for each of its own road's changes that's in view" {
  set_time_limit(120s)
  tab = open_june()
  add_narok_change(tab, "2026-06-14", "", "600", "")
  add_narok_change(tab, "2026-06-05", "5", "", "500")
  add_narok_change(tab, "2026-06-20", "", "", "0")
  add_narok_change(tab, "2026-06-30", "1", "", "")
  tab.click("Chart")
  expect path(tab, "Gap to Narok", ".change-pins") == "M4 8V40M13 8V40M19 8V40"
  expect path(tab, "Gap to Kisii", ".change-pins") == ""

  tab.type("First day in view", "20614")  // 10 June
  expect path(tab, "Gap to Narok", ".change-heads") == "M4 8h0M10 8h0"
}
