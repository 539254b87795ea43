import test_tabs { BrowserTab, css, role }

import ../june { figures, open_june }

with test_tabs

fn add_quote(date: Str, town: Str, price: Str, measure: Str) -> BrowserTab {
  tab = open_june()
  tab.click("Quotes")
  tab.type("Date", date)
  tab.type("Market town", town)
  tab.type("Per", measure)
  tab.type("Price, KSh", price)
  tab.click("Add quote")
  tab
}

fn newest_row(tab: BrowserTab) -> Text { tab.texts(css("tbody td"))[..6].join(" | ") }

test "a quote is listed with its town's own weight for the measure" {
  tab = add_quote("2026-06-30", "kisii", "85.5", "Tin")
  expect newest_row(tab) == "30 Jun 2026 | Kisii | 85.50 | tin | 2 | 3,848"
}

test "a quote in a new measure waits for its weight" {
  tab = add_quote("2026-06-30", "Kisii", "700", "debe")
  expect newest_row(tab) == "30 Jun 2026 | Kisii | 700 | debe | Not weighed | —"
}

test "filling in a missed market judges the trip that sold there" {
  tab = add_quote("2026-06-19", "Kisii", "90", "tin")
  tab.click("Chart")
  expect figures(tab)[..3] == ["6", "13", "12"]
}

test "a second quote for a day replaces the first, and says so" {
  tab = add_quote("2026-06-29", "Bomet", "35", "kg")
  expect tab.is_visible("Replaced the quote for Bomet on 29 Jun 2026.")
  expect newest_row(tab) == "29 Jun 2026 | Bomet | 35 | kg | 1 | 3,150"
}

test "a form that's half filled adds nothing" {
  tab = add_quote("2026-06-30", " ", "35", "kg")
  expect tab.texts(role(:alert)).has("The town is missing.") and tab.is_disabled("Undo")
  expect tab.value("Price, KSh") == "35"
}

test "deleting a quote takes away the chance that it opened" {
  tab = open_june()
  tab.click("Quotes")
  tab.click("Delete Kisii, 16 Jun 2026")
  tab.click("Chart")
  expect figures(tab)[..3] == ["5", "13", "3"]
}
