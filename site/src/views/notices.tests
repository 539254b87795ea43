import test_tabs { css, open_tab }

import ../june { june_survey }
import ../steps {
  add_quote, chances_listed, drop_file, enter, figures, headline, open_june, open_with,
}
import ../survey/editing
import ../survey/quote_file
import ../survey/survey { Survey }
import ../survey/written

with test_tabs

test "the notices lead an analyst from an empty page to a full chart" {
  tab = open_with(Survey {})
  tab.click("Add quotes")
  expect tab.is_visible("Bring your own quotes")
  drop_file(tab, :quotes, quote_file.write(june_survey()))
  tab.click("Start a new survey")
  expect tab.texts(css(".alert span")) == [
    "10 quotes can’t be converted, for want of a measure’s weight.",
    "There’s no complete road from Bomet to Kisii, Narok.",
  ]
  expect tab.texts(css(".headline h2")) == ["There’s nowhere to go yet."]

  tab.click("Enter the weights")
  for (field, text) in [
    ("Usual kg per bag", "90"), ("Kg per tin in Kisii", "2"), ("Cess in Kisii", "40"),
    ("Days to Kisii", "1"), ("Hauling to Kisii", "200"), ("Fare to Kisii", "600"),
    ("Days to Narok", "2"), ("Hauling to Narok", "400"), ("Fare to Narok", "1000"),
  ] {
    enter(tab, field, text)
  }

  tab.click("Chart")
  expect tab.count(css(".alert")) == 0
  expect figures(tab) == ["5", "13", "10", "+2,806", "−294"]
}

test "news that's always stale is pointed out" {
  tab = open_june()
  enter(tab, "Days for news to arrive", "7")
  expect tab.count(css(".alert")) == 0
  enter(tab, "Days for news to arrive", "8")
  expect tab.is_visible("News this slow is always stale by the time it arrives.")
  expect figures(tab)[..3] == ["0", "0", "0"]
}

test "one quote with no weight is enough for the notice, and judges no trip" {
  var survey = june_survey()
  editing.add_reports(edit survey, [written.read_report("2026-06-19", "Kisii", "900", "debe")])
  tab = open_with(survey)
  expect tab.texts(css(".alert span"))
    == ["1 quote can’t be converted, for want of a measure’s weight."]
  expect figures(tab) == ["5", "13", "10", "+2,806", "−294"]
}

test "a quote with no weight doesn't lengthen the days that are studied" {
  set_time_limit(120s)
  tab = open_june()
  add_quote(tab, "2026-06-24", "Narok", "50", "kg")
  still_open = "Narok | 11 Jun 2026 | 19 | +9,000 | 11 of 11 | Still open"
  expect headline(tab) == "67% 12 6 15" and chances_listed(tab, town: "Narok") == [still_open]
  for date in ["2026-07-29", "2026-05-06"] {
    add_quote(tab, date, "Narok", "700", "debe")
    expect headline(tab) == "67% 12 6 15" and chances_listed(tab, town: "Narok") == [still_open]
    expect tab.texts(css(".in-view")) == ["1 Jun 2026 to 29 Jun 2026"]
  }
}

test "if no quote has a weight, the page still asks for the weights" {
  set_time_limit(120s)
  var survey = june_survey()
  editing.remove_town(edit survey, "Narok")
  for measure in ["bag", "tin"] { editing.set_usual_weight(edit survey, measure, none) }
  editing.set_local_weight(edit survey, "Kisii", "tin", none)
  tab = open_with(survey)
  expect tab.texts(css(".alert span"))
    == ["10 quotes can’t be converted, for want of a measure’s weight."]
  expect not tab.is_visible("Begin with some quotes")

  tab.click("Enter the weights")
  expect tab.attribute("Fri in Kisii", "aria-pressed") == "true"
  enter(tab, "Usual kg per bag", "90")
  enter(tab, "Usual kg per tin", "2")
  expect headline(tab) == "14% 1 6 7"
}

test "only the sample is marked as invented" {
  expect open_tab("/").is_visible("Invented sample prices")
  expect not open_june().is_visible("Invented sample prices")
}
