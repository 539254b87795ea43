import test_tabs { css }

import ../june { open_june }

with test_tabs

// The chances open on the 3rd and the 17th for seven days each, and on the 11th for fourteen.
test "each day of waiting has its share of chances still open, and of trips that gained" {
  tab = open_june()
  expect tab.has_text(css(".closing .note"), "3 chances opened between the cursors.")
  expect tab.has_text(css(".closing .note"), "gone within 7 days.")
  expect tab.texts(css(".readout b")) == ["3 days late", "100%", "50%"]

  tab.type("Days waited before leaving", "0")
  expect tab.texts(css(".readout b")) == ["at once", "100%", "100%"]
  tab.type("Days waited before leaving", "8")
  expect tab.texts(css(".readout b")) == ["8 days late", "33%", "50%"]
  expect tab.count(css(".chosen .still-open[style*='33%']")) == 1
  expect tab.count(css(".chosen .still-gained[style*='50%']")) == 1
}

test "one town's chances can be looked at alone, until it becomes home" {
  tab = open_june()
  tab.type("Chances in", "Narok")
  expect tab.has_text(css(".closing .note"), "gone within 14 days.")
  tab.type("Home market", "Narok")
  expect tab.value("Chances in") == ""
  expect tab.is_visible("No chance opened between the cursors.")
}
