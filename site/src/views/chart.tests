// The dates along the top and the bottom of the chart.
import test_tabs { BrowserTab, css, open_tab }

import ../june { surface }

with test_tabs

// Returns how many dates each of the two rows shows, having checked that they can all be read.
fn count_whole_dates(tab: BrowserTab) -> Int {
  dates = tab.bounding_boxes(css(".dates span"))
  chart = tab.bounding_box(surface)
  for i, date in dates {
    expect chart.x - 0.1 <= date.x and date.x + date.width <= chart.x + chart.width + 0.1
    expect not dates[..i].any(earlier => earlier.overlaps(date))
  }

  expect not tab.overflows_horizontally(css(".dates span"))
  dates.size / 2
}

test "the sample's market days have at least three whole dates, from a phone to a desktop" {
  set_time_limit(120s)
  tab = open_tab("/")
  tab.click("Market days")
  for width in [320, 390, 700, 1024, 1280] {
    tab.resize(width, 800)
    expect count_whole_dates(tab) >= 3
  }
}
