import test_tabs { BrowserTab, css, role }

import ../june { enter, figures, june_survey, open_june, open_with }
import ../survey/editing

with test_tabs

fn fill_in(tab: BrowserTab, date: Str, town: Str, price: Str, measure: Str) {
  tab.type("Date", date)
  tab.type("Market town", town)
  tab.type("Per", measure)
  tab.type("Price, KSh", price)
}

fn add_quote(date: Str, town: Str, price: Str, measure: Str) -> BrowserTab {
  tab = open_june()
  tab.click("Quotes")
  fill_in(tab, date, town, price, measure)
  tab.click("Add quote")
  tab
}

fn newest_row(tab: BrowserTab) -> Text { tab.texts(css("tbody td"))[..6].join(" | ") }

test "a quote is listed with its town's own weight for the measure" {
  tab = add_quote("2026-06-30", "kisii", "85.5", "Tin")
  expect newest_row(tab) == "30 Jun 2026 | Kisii | 85.50 | tin | 2 | 3,848"
}

test "a quote in a new measure waits for its weight" {
  tab = add_quote("2026-06-30", "Kisii", "700", "debe")
  expect newest_row(tab) == "30 Jun 2026 | Kisii | 700 | debe | Not weighed | —"
}

test "filling in a missed market judges the trip that sold there" {
  tab = add_quote("2026-06-19", "Kisii", "90", "tin")
  tab.click("Chart")
  expect figures(tab)[..3] == ["6", "13", "12"]
}

test "a second quote for a day replaces the first, and says so" {
  tab = add_quote("2026-06-29", "Bomet", "35", "kg")
  expect tab.is_visible("Replaced the quote for Bomet on 29 Jun 2026.")
  expect newest_row(tab) == "29 Jun 2026 | Bomet | 35 | kg | 1 | 3,150"
}

test "a form that's half filled adds nothing" {
  tab = add_quote("2026-06-30", " ", "35", "kg")
  expect tab.texts(role(:alert)).has("The town is missing.") and tab.is_disabled("Undo")
  expect tab.value("Price, KSh") == "35"
}

test "deleting a quote takes away the chance that it opened" {
  tab = open_june()
  tab.click("Quotes")
  tab.click("Delete Kisii, 16 Jun 2026")
  tab.click("Chart")
  expect figures(tab)[..3] == ["5", "13", "3"]
}

test "a town that's typed in a quote at a time sells on both of its market days" {
  var survey = june_survey()
  editing.remove_town(edit survey, "Kisii")
  tab = open_with(survey)
  tab.click("Quotes")
  for (day, price) in [(2, "80"), (5, "76"), (9, "72"), (12, "70"), (16, "90")] {
    fill_in(tab, "2026-06-{day.zero_pad(2)}", "Kisii", price, "tin")
    tab.click("Add quote")
  }

  tab.click("Roads and measures")
  for (field, text) in [
    ("Kg per tin in Kisii", "2"), ("Cess in Kisii", "40"), ("Days to Kisii", "1"),
    ("Hauling to Kisii", "200"), ("Fare to Kisii", "600"),
  ] {
    enter(tab, field, text)
  }

  tab.click("Chart")
  expect figures(tab) == ["5", "13", "10", "+2,806", "−294"]
}

test "a quote that's been typed but not added is still there after a look at the measures" {
  tab = open_june()
  tab.click("Quotes")
  fill_in(tab, "2026-06-30", "Kisii", "85.5", "tin")
  tab.click("Roads and measures")
  tab.click("Quotes")
  expect tab.value("Price, KSh") == "85.5"
  tab.click("Add quote")
  expect newest_row(tab) == "30 Jun 2026 | Kisii | 85.50 | tin | 2 | 3,848"
}
