import test_tabs { BrowserTab, css, open_tab }

import ../steps { open_june, surface, x_of }

with test_tabs

fn in_view(tab: BrowserTab) -> Text { tab.texts(css(".in-view")).join("") }

test "the buttons zoom in on the ticket's day, the 17th, and out to everything" {
  tab = open_june()
  expect tab.is_disabled("Zoom out") and not tab.is_visible("Year")
  tab.click("Market days")
  expect in_view(tab) == "10 Jun 2026 to 24 Jun 2026"
  expect tab.attribute(css(".prices svg"), "viewBox") == "0.5 0 14 100"
  tab.click("Zoom in")
  expect tab.is_disabled("Zoom in")
  tab.click("All")
  expect in_view(tab) == "1 Jun 2026 to 29 Jun 2026"
}

test "the sample zooms from its six years to market days, and out again" {
  set_time_limit(120s)
  tab = open_tab("/")
  for (button, days) in [
    ("Year", "365"), ("Season", "120"), ("Month", "31"), ("Market days", "14"), ("Zoom out", "28"),
    ("All", "2191"),
  ] {
    tab.click(button)
    expect tab.attribute(css(".prices svg"), "viewBox")?.ends_with(" 0 {days} 100") == true
  }
}

test "the slider and the chart follow each other" {
  tab = open_june()
  tab.type("First day in view", "20614")
  expect in_view(tab) == "10 Jun 2026 to 29 Jun 2026"
  expect tab.attribute(css("[aria-label='Gap to Narok'] .stretches"), "d") == "M1 0H15V100H1Z"
  tab.press_in(surface, "0")
  expect tab.value("First day in view") == "20605"
}

test "a drag moves the chart, as far as its first day" {
  tab = open_june()
  tab.click("Market days")
  tab.point_at(surface, x_of(tab, 1), 60.0)
  tab.pointer_down()
  tab.point_at(surface, x_of(tab, 31), 60.0)
  tab.pointer_up()
  expect in_view(tab) == "1 Jun 2026 to 14 Jun 2026"
}

test "a pinch zooms, and one that's interrupted leaves no finger behind" {
  tab = open_june()
  tab.finger_down(surface, x_of(tab, 10), 60.0)
  tab.finger_down(surface, x_of(tab, 20), 60.0, finger: 2)
  tab.finger_move(surface, x_of(tab, 5), 60.0)
  tab.finger_move(surface, x_of(tab, 25), 60.0, finger: 2)
  tab.cancel_touch()
  expect in_view(tab) == "8 Jun 2026 to 22 Jun 2026"

  tab.finger_down(surface, x_of(tab, 10), 60.0)
  tab.finger_move(surface, x_of(tab, 20), 60.0)
  tab.finger_up()
  expect in_view(tab) == "3 Jun 2026 to 17 Jun 2026"
}

test "the wheel moves the chart only sideways" {
  tab = open_june()
  tab.click("Market days")
  tab.scroll_by(surface, 0.0, -100.0)
  expect in_view(tab) == "10 Jun 2026 to 24 Jun 2026"
  tab.scroll_by(surface, 2000.0, 0.0)
  expect in_view(tab) == "16 Jun 2026 to 29 Jun 2026"
}

test "the slider's thumb can be dragged" {
  tab = open_june()
  slider = css("[aria-label='Days in view']")
  box = tab.bounding_box(slider)
  tab.point_at(slider, 8.0, box.height / 2.0)
  tab.pointer_down()
  for part in [0.2, 0.7, 0.5] {
    tab.point_at(slider, box.width * part - 8.0, box.height / 2.0)
  }

  tab.pointer_up()
  expect in_view(tab) == "15 Jun 2026 to 29 Jun 2026"
}
