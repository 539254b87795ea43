import test_tabs { BrowserTab, css }

import ../june { open_june, x_of }

with test_tabs

// The ticket starts at the 17th.
fn open_trip(town: Str, day: Int) -> BrowserTab {
  tab = open_june()
  tab.type("Destination", town)
  for _ in day..17 { tab.click("Leave a day earlier") }
  for _ in 17..day { tab.click("Leave a day later") }
  tab
}

fn column(tab: BrowserTab, number: Int) -> Text {
  tab.texts(css(".books td:nth-of-type({number})")).join(" ")
}

fn summary(tab: BrowserTab) -> Text { tab.texts(css(".outcome > *")).join(" ") }

fn lane_of(town: Str) -> Text { css("[aria-label='Gap to {town}']") }

test "a ticket tells a trip's story, and its books add up" {
  tab = open_trip("Kisii", 4)
  expect summary(tab) == "The news said go. The trip lost KSh 600."
  expect tab.texts(css(".story b, .story p")) == [
    "Thu 4 Jun: leaves Bomet",
    "Bomet: KSh 3,000 per bag of 90 kg, 3 days old",
    "Kisii: KSh 80 per tin of 2 kg, 2 days old",
    "Fri 5 Jun: reaches Kisii",
    "Tue 9 Jun: sells at the next market",
    "KSh 72 per tin of 2 kg",
  ]
  expect column(tab, 1) == "36,000 30,000 2,000 400 600 33,000 +3,000"
  expect column(tab, 2) == "32,400 30,000 2,000 400 600 33,000 −600"
}

test "a price that hadn't been heard yet is a chance missed" {
  tab = open_trip("Narok", 10)
  expect summary(tab) == "The news said stay. A trip would have gained KSh 1,800."
  expect tab.is_visible("Narok: KSh 38 per kg, 7 days old")
}

test "a stale quote promises nothing, however high it was" {
  tab = open_trip("Kisii", 24)
  expect summary(tab) == "There was no fresh news to act on. The trip can’t be judged."
  expect tab.is_visible("Kisii: KSh 90 per tin of 2 kg, 8 days old and stale")
  expect column(tab, 1) == "— — — — — — —"
}

test "the ticket stops at the first day, and the chart follows it there" {
  tab = open_june()
  tab.click("Market days")
  for _ in 1..17 { tab.click("Leave a day earlier") }
  expect tab.is_disabled("Leave a day earlier") and tab.is_visible("Kisii: no quote heard yet")
  expect tab.texts(css(".departure")) == ["Mon 1 Jun"]
}

test "pointing previews a trip, and a click keeps it" {
  tab = open_june()
  tab.point_at(lane_of("Narok"), x_of(tab, 12), 50.0)
  expect summary(tab) == "The news said go. The trip gained KSh 1,800."
  tab.pointer_down()
  tab.pointer_up()
  tab.point_at(lane_of("Kisii"), x_of(tab, 3), 50.0)
  expect summary(tab) == "The news said go. The trip gained KSh 1,200."
  tab.hover(css("h1"))
  expect tab.value("Destination") == "Narok" and tab.texts(css(".ticket h2")) == ["12 Jun 2026"]

  // The line for the journey runs from the 12th to the sale on the 17th.
  (lane, line) = (tab.bounding_box(lane_of("Narok")), tab.bounding_box(css(".journey")))
  expect lane.overlaps(line) and (line.x - lane.x - x_of(tab, 12)).abs() < 1.0
  expect (line.x + line.width - lane.x - x_of(tab, 17)).abs() < 1.0
}

test "a tap picks a trip, and a swipe doesn't" {
  tab = open_june()
  tab.resize(390, 1600)
  tab.finger_down(lane_of("Narok"), x_of(tab, 12), 50.0)
  tab.finger_up()
  tab.finger_down(lane_of("Kisii"), x_of(tab, 3), 50.0)
  tab.finger_move(lane_of("Kisii"), x_of(tab, 9), 50.0)
  tab.finger_up()
  expect tab.value("Destination") == "Narok" and tab.texts(css(".ticket h2")) == ["12 Jun 2026"]
  expect tab.is_visible("Promised +4,500, on arrival +1,800")
}
