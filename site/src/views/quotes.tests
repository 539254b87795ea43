import test_tabs { BrowserTab, role }

import ../steps { add_quote, figures, open_june, rows_of, type_quote }

with test_tabs

fn newest_row(tab: BrowserTab) -> Text { rows_of(tab, "quotes", 6)[0] }

test "a quote is listed with its town's own weight for the measure" {
  tab = open_june()
  add_quote(tab, "2026-06-30", "kisii", "85.5", "Tin")
  expect newest_row(tab) == "30 Jun 2026 | Kisii | 85.50 | tin | 2 | 3,848"
}

test "a quote in a new measure waits for its weight" {
  tab = open_june()
  add_quote(tab, "2026-06-30", "Kisii", "700", "debe")
  expect newest_row(tab) == "30 Jun 2026 | Kisii | 700 | debe | Not weighed | —"
}

test "filling in a missed market judges the trip that sold there" {
  tab = open_june()
  add_quote(tab, "2026-06-19", "Kisii", "90", "tin")
  tab.click("Chart")
  expect figures(tab)[..3] == ["6", "13", "12"]
}

test "a second quote for a day replaces the first, and says so" {
  tab = open_june()
  add_quote(tab, "2026-06-29", "Bomet", "35", "kg")
  expect tab.is_visible("Replaced the quote for Bomet on 29 Jun 2026.")
  expect newest_row(tab) == "29 Jun 2026 | Bomet | 35 | kg | 1 | 3,150"
}

test "a form that's half filled adds nothing" {
  tab = open_june()
  add_quote(tab, "2026-06-30", " ", "35", "kg")
  expect tab.texts(role(:alert)).has("The town is missing.") and tab.is_disabled("Undo")
  expect tab.value("Price, KSh") == "35"
}

test "deleting a quote takes away the chance that it opened" {
  tab = open_june()
  tab.click("Quotes")
  tab.click("Delete Kisii, 16 Jun 2026")
  tab.click("Chart")
  expect figures(tab)[..3] == ["5", "13", "3"]
}

test "a quote that's been typed but not added is still there after a look at the measures" {
  tab = open_june()
  type_quote(tab, "2026-06-30", "Kisii", "85.5", "tin")
  tab.click("Roads and measures")
  tab.click("Quotes")
  expect tab.value("Price, KSh") == "85.5"
  tab.click("Add quote")
  expect newest_row(tab) == "30 Jun 2026 | Kisii | 85.50 | tin | 2 | 3,848"
}
