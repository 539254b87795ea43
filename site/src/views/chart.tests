// The dates along the top and the bottom of the chart.
import random
import test_tabs { BrowserTab, css, open_tab }

import ../steps { surface }

with test_tabs

// Returns how many dates each of the two rows shows, having checked that they can all be read.
fn count_whole_dates(tab: BrowserTab) -> Int {
  dates = tab.bounding_boxes(css(".dates span"))
  chart = tab.bounding_box(surface)
  veils = tab.bounding_boxes(css(".veil"))
  for i, date in dates {
    expect chart.x - 0.1 <= date.x and date.x + date.width <= chart.x + chart.width + 0.1
    expect not (dates[..i] + veils).any(other => other.overlaps(date))
  }

  expect not tab.overflows_horizontally(css(".dates span"))
  dates.size / 2
}

test "the sample's market days have at least three whole dates, from a phone to a desktop" {
  set_time_limit(120s)
  tab = open_tab("/")
  tab.click("Market days")
  for width in [320, 390, 700, 1024, 1280] {
    tab.resize(width, 800)
    expect count_whole_dates(tab) >= 3 and not tab.overflows_horizontally(css("html"))
  }
}

test "some dates are shown and all are whole, at any width, zoom and place" {
  set_time_limit(5m)
  tab = open_tab("/")
  var rng = random.new(2026)

  // These are the fewest and the most days that each kind of date is used for.
  for days in [10, 15, 16, 84, 85, 372, 373, 1116, 1117, 2191] {
    for width in [320, 321 + rng.below(320), 641 + rng.below(360), 993 + rng.below(900)] {
      first = 18_628 + rng.below(2192 - days)
      tab.resize(width, 800)
      tab.click("All")
      tab.type("Last day in view", "{first + days - 1}")
      tab.type("First day in view", "{first}")
      expect count_whole_dates(tab) >= 1

      // The chart then begins partway through a day, with a cursor among its dates.
      tab.press_in(surface, "right")
      if tab.is_enabled("Cursors to this view") { tab.click("Cursors to this view") }
      for _ in 0..2 { tab.press_in("First cursor", "right") }
      expect count_whole_dates(tab) >= 1
    }
  }
}

test "a phone's chart of several years keeps its years" {
  set_time_limit(120s)
  tab = open_tab("/")
  tab.resize(390, 800)
  tab.click("Zoom in")
  expect ["2022", "2023", "2024"].all(year => tab.texts(css(".dates span")).has(year))
}
