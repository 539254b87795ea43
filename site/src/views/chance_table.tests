import test_tabs { css }

import ../steps { chances_listed, open_june }

with test_tabs

test "the chances are listed with the best first" {
  tab = open_june()
  expect chances_listed(tab) == [
    "Kisii | 17 Jun 2026 | 7 | +6,500 | Unjudged | News went stale",
    "Narok | 11 Jun 2026 | 14 | +4,500 | 4 of 11 | Gap closed",
    "Kisii | 3 Jun 2026 | 7 | +3,000 | 1 of 7 | Gap closed",
  ]
}

test "a chance that opened before the first cursor is left out" {
  tab = open_june()
  for _ in 1..3 { tab.press_in("First cursor", "right") }
  expect tab.is_visible("Show Kisii, 3 Jun 2026")
  tab.press("right")
  expect not tab.is_visible("Show Kisii, 3 Jun 2026")
  expect tab.has_text(css(".closing .note"), "2 chances opened")
}

test "choosing a chance brings it up on the chart and the ticket" {
  tab = open_june()
  tab.click("Show Kisii, 3 Jun 2026")
  expect tab.texts(css(".in-view")) == ["1 Jun 2026 to 21 Jun 2026"]
  expect tab.texts(css(".ticket h2")) == ["3 Jun 2026"]

  tab.click("Show Narok, 11 Jun 2026")
  expect tab.value("Destination") == "Narok" and tab.texts(css(".ticket h2")) == ["11 Jun 2026"]
}

test "no part of a chance is cut off, however wide the screen is" {
  set_time_limit(120s)
  tab = open_june()
  for width in [320, 390, 600, 667, 700, 740, 844, 1010, 1250, 1280] {
    tab.resize(width, 800)
    (panel, ending) = (
      tab.bounding_box(css(".chances")),
      tab.bounding_box(css(".chances td", text: "News went stale")),
    )
    expect ending.width > 0.0 and ending.x + ending.width <= panel.x + panel.width
  }
}
