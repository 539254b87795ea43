import test_tabs { css }

import ../june { enter, open_june }

with test_tabs

// The chances open on the 3rd and the 17th for seven days each, and on the 11th for fourteen.
test "each day of waiting has its share of chances still open, and of trips that gained" {
  tab = open_june()
  expect tab.has_text(css(".closing .note"), "3 chances opened between the cursors.")
  expect tab.has_text(css(".closing .note"), "gone within 7 days.")
  expect tab.texts(css(".readout b")) == ["3 days late", "100%", "50%"]

  tab.type("Days waited before leaving", "0")
  expect tab.texts(css(".readout b")) == ["at once", "100%", "100%"]
  tab.type("Days waited before leaving", "8")
  expect tab.texts(css(".readout b")) == ["8 days late", "33%", "50%"]
  expect tab.count(css(".chosen .still-open[style*='33%']")) == 1
  expect tab.count(css(".chosen .still-gained[style*='50%']")) == 1
}

test "every day of waiting is read out, up to the 21st" {
  tab = open_june()
  expect tab.count(css(".wait")) == 22
  expect tab.attribute("Days waited before leaving", "max") == "21"

  // The quotes end 12 days after the chance of the 17th, and 18 after that of the 11th.
  for (first, last, open, gained) in [
    (0, 0, "100%", "100%"), (1, 3, "100%", "50%"), (4, 6, "100%", "0%"), (7, 7, "33%", "0%"),
    (8, 10, "33%", "50%"), (11, 11, "33%", "100%"), (12, 12, "33%", "—"), (13, 13, "50%", "—"),
    (14, 21, "0%", "—"),
  ] {
    for days in first..=last {
      tab.type("Days waited before leaving", "{days}")
      expect tab.texts(css(".readout b"))[1..] == [open, gained]
    }
  }
}

test "a chance that runs to the last quote hasn't closed" {
  tab = open_june()

  // Kisii's tin of the 16th is now fresh to the end of June.
  enter(tab, "Days a quote stays fresh", "13")
  tab.type("Chances in", "Kisii")
  for _ in 1..10 { tab.press_in("First cursor", "right") }
  expect tab.texts(css(".closing .note"))
    == ["1 chance opened between the cursors. Fewer than half have closed yet."]
  expect tab.texts(css(".chances tbody td"))[..6].join(" | ")
    == "Kisii | 17 Jun 2026 | 13 | +6,500 | Unjudged | Still open"
}

test "a chance that's still open isn't among the half that were gone" {
  tab = open_june()

  // One chance closes in seven days and one in fourteen, and the third is still open after
  // thirteen.
  enter(tab, "Days a quote stays fresh", "13")
  expect tab.has_text(css(".closing .note"), "3 chances opened between the cursors.")
  expect tab.has_text(css(".closing .note"), "gone within 14 days.")
}

test "the chances that ended for want of news are owned up to" {
  tab = open_june()
  expect tab.texts(css(".closing .note")) == [
    "3 chances opened between the cursors. At least half were gone within 7 days. "
      + "1 chance ended only because the news went stale.",
  ]
  tab.type("Chances in", "Narok")
  expect tab.texts(css(".closing .note"))
    == ["1 chance opened between the cursors. At least half were gone within 14 days."]
}

test "one town's chances can be looked at alone, until it becomes home" {
  tab = open_june()
  tab.type("Chances in", "Narok")
  expect tab.has_text(css(".closing .note"), "gone within 14 days.")
  tab.type("Home market", "Narok")
  expect tab.value("Chances in") == ""
  expect tab.is_visible("No chance opened between the cursors.")
}
