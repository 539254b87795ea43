import test_tabs { BrowserTab, css }

import ../steps { figures, open_june, x_of }

with test_tabs

fn between(tab: BrowserTab) -> List<Text> {
  Cursor.all.map(cursor => tab.attribute(cursor.label, "aria-valuetext") else "")
}

// Takes hold of the first cursor, which is at the start of June, and pulls it to a day.
fn pull_to(tab: BrowserTab, day: Int) {
  tab.point_at("First cursor", tab.bounding_box("First cursor").width - 2.0, 10.0)
  tab.pointer_down()
  tab.point_at(css(".ruler"), x_of(tab, day) - x_of(tab, 1), 10.0)
}

test "only the trips that leave between the cursors are counted" {
  tab = open_june()
  expect tab.texts(css(".lane .score")) == ["14% 1 of 7 gained", "36% 4 of 11 gained"]

  for _ in 1..9 { tab.press_in("First cursor", "right") }
  for _ in 12..29 { tab.press_in("Last cursor", "left") }
  expect tab.texts(css(".headline p"))
    == ["Maize from Bomet to dearer markets, 9 Jun 2026 to 12 Jun 2026"]
  expect figures(tab) == ["2", "1", "0", "+3,067", "+367"]
  expect tab.texts(css(".lane .score")) == ["0% 0 of 1 gained", "100% 2 of 2 gained"]

  tab.click("Cursors to this view")
  expect between(tab) == ["1 Jun 2026", "29 Jun 2026"]
}

test "one cursor pushes the other, and neither leaves the quotes" {
  tab = open_june()
  tab.press_in("Last cursor", "home")
  tab.press_in("First cursor", "pageup")
  expect between(tab) == ["29 Jun 2026", "29 Jun 2026"]
  expect tab.texts(css(".lane .score")) == ["No trips", "No trips"]
}

test "a cursor follows a drag, and stays where it's dropped" {
  tab = open_june()
  pull_to(tab, 17)
  tab.pointer_up()
  tab.point_at(css(".ruler"), x_of(tab, 5), 10.0)
  expect between(tab) == ["17 Jun 2026", "29 Jun 2026"]
  expect tab.is_visible("13 days between the cursors")
  expect tab.texts(css(".lane .score")) == ["7 unjudged", "0% 0 of 5 gained"]
}

test "the last cursor takes in the day that it's dropped after, and no more" {
  tab = open_june()
  tab.point_at("Last cursor", 2.0, 10.0)
  tab.pointer_down()
  tab.point_at(css(".ruler"), x_of(tab, 12) + x_of(tab, 1), 10.0)
  tab.pointer_up()
  expect between(tab) == ["1 Jun 2026", "12 Jun 2026"]
  expect figures(tab)[..3] == ["3", "6", "0"]
}

test "Escape calls off a drag" {
  tab = open_june()
  pull_to(tab, 17)
  tab.press("escape")
  tab.point_at(css(".ruler"), x_of(tab, 20), 10.0)
  tab.pointer_up()
  expect between(tab) == ["1 Jun 2026", "29 Jun 2026"]
}

test "the cursors, the dates and the ticket's day all line up with the shading" {
  tab = open_june()
  for _ in 1..11 { tab.press_in("First cursor", "right") }
  for _ in 24..29 { tab.press_in("Last cursor", "left") }

  // Narok's stretch is the fourteen days from the 11th.
  stretch = tab.bounding_box(css("[aria-label='Gap to Narok'] .stretches"))
  before = tab.bounding_box(css(".veil.before"))
  for (x, days_in) in [
    (before.x + before.width, 0.0),
    (tab.bounding_box(css(".dates:first-child span", text: "15 Jun")).x, 4.0),
    (tab.bounding_box(css(".departure")).x, 6.5),
    (tab.bounding_box(css(".veil.after")).x, 14.0),
  ] {
    expect (x - stretch.x - stretch.width * days_in / 14.0).abs() < 1.0
  }
}
