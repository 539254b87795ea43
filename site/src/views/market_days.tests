// The market days that the page shows and sells on, whether they're set or guessed.
import test_tabs { BrowserTab, css, open_tab }

import ../june { date_in_june, june_survey }
import ../rules/calendar { MarketDays }
import ../rules/trip { Farmer }
import ../steps {
  add_quote, drop_survey, enter, figures, headline, nights_to, open_at_300, open_june, open_setup,
  open_with, rows_of, saved_survey,
}
import ../survey/editing
import ../survey/survey_file { SurveyFile }
import ../survey/written

with test_tabs

fn days_in(tab: BrowserTab, town: Str) -> List<Text> {
  tab.click("Roads and measures")
  tab.texts(css("[aria-label$=' in {town}'][aria-pressed='true']"))
}

test "a new market day is where the load is sold, even if it has no quotes" {
  tab = open_setup()
  expect tab.is_disabled("Wed in Narok")
  tab.click("Sun in Narok")
  tab.click("Wed in Narok")
  expect tab.texts(css(".towns td:nth-child(4)")) == ["5", "5", "4"]
  expect tab.texts(css(".towns td:nth-child(5)")) == ["0", "0", "4"]
  expect headline(tab) == "14% 1 6 21"
}

test "a town that's typed in a quote at a time sells on both of its market days" {
  var survey = june_survey()
  editing.remove_town(edit survey, "Kisii")
  tab = open_with(survey)
  for (day, price) in [(2, "80"), (5, "76"), (9, "72"), (12, "70"), (16, "90")] {
    add_quote(tab, "{date_in_june(day)}", "Kisii", price, "tin")
  }

  tab.click("Roads and measures")
  for (field, text) in [
    ("Kg per tin in Kisii", "2"), ("Cess in Kisii", "40"), ("Days to Kisii", "1"),
    ("Hauling to Kisii", "200"), ("Fare to Kisii", "600"),
  ] {
    enter(tab, field, text)
  }

  tab.click("Chart")
  expect figures(tab) == ["5", "13", "10", "+2,806", "−294"]
}

test "a quote makes a market day only while it has a weight" {
  set_time_limit(120s)
  tab = open_june()
  add_quote(tab, "2026-06-29", "Narok", "700", "debe")
  expect tab.is_visible("Not weighed") and headline(tab) == "28% 5 13 10"
  expect tab.texts(css(".alert span"))
    == ["1 quote can’t be converted, for want of a measure’s weight."]
  expect days_in(tab, "Narok") == ["Wed"]

  enter(tab, "Usual kg per debe", "18")
  expect days_in(tab, "Narok") == ["Mon", "Wed"] and headline(tab) == "21% 3 11 14"
  tab.click("Roads and measures")
  enter(tab, "Usual kg per debe", "")
  expect headline(tab) == "28% 5 13 10" and days_in(tab, "Narok") == ["Wed"]

  // Setting a day by hand starts from the days that are shown.
  tab.click("Sat in Narok")
  expect days_in(tab, "Narok") == ["Wed", "Sat"]
}

test "days guessed from all of a town's quotes are saved, and stand in while none has a weight" {
  set_time_limit(120s)
  tab = open_june()
  add_quote(tab, "2026-06-29", "Kisii", "700", "debe")
  expect saved_survey(tab).contains(`"name":"Kisii","market_days":{"weekdays":[0,1,4]}`)
  expect headline(tab) == "28% 5 13 10" and days_in(tab, "Kisii") == ["Tue", "Fri"]

  for field in ["Usual kg per tin", "Kg per tin in Kisii"] { enter(tab, field, "") }
  expect days_in(tab, "Kisii") == ["Mon", "Tue", "Fri"] and headline(tab) == "36% 4 7 3"
  expect tab.texts(css(".alert span"))
    == ["6 quotes can’t be converted, for want of a measure’s weight."]

  tab.click("Quotes")
  for day in [2, 5, 9, 12, 16, 29] { tab.click("Delete Kisii, {day} Jun 2026") }
  expect days_in(tab, "Kisii") == ["Mon"] and headline(tab) == "36% 4 7 3"
}

test "a survey that was saved with a day guessed from an unweighed quote opens without it" {
  set_time_limit(120s)
  var survey = june_survey()
  editing.add_reports(edit survey, [written.read_report("2026-06-29", "Narok", "700", "debe")])
  expect survey.towns[2].schedule() == :guessed(MarketDays { weekdays: [0, 2] })
  expect headline(open_with(survey)) == "28% 5 13 10"

  tab = open_tab("/", browser: "other")
  drop_survey(tab, survey_file.write(SurveyFile { survey, home: "", farmer: Farmer {} }))
  tab.click("Go ahead")
  expect headline(tab) == "28% 5 13 10"
  expect survey_file.read(saved_survey(tab)).survey.count_unweighed() == 1
}

test "a later quote that makes a new market day changes sales, and no earlier promise" {
  set_time_limit(120s)
  tab = open_at_300()
  expect nights_to(tab, "Narok", 18) == "Away for 6 nights. 1,800 1,800, 0 −2,700"
  expect nights_to(tab, "Narok", 24) == "Away for 7 nights. 2,100 —, −300 —"

  add_quote(tab, "2026-06-29", "Narok", "39", "kg")
  expect nights_to(tab, "Narok", 18)
    == "Away for 4 nights, instead of the 6 expected on leaving. 1,800 —, 0 —"
  expect nights_to(tab, "Narok", 24)
    == "Away for 5 nights, instead of the 7 expected on leaving. 2,100 1,500, −300 −2,400"
  expect tab.attribute(css("[aria-label='Gap to Narok'] .stretches"), "d")
    == "M10 0H17V100H10ZM18 0H21V100H18Z"
  expect rows_of(tab, "chances", 3).filter(row => row.starts_with("Narok"))
    == ["Narok | 11 Jun 2026 | 7", "Narok | 19 Jun 2026 | 3"]
  expect headline(tab) == "33% 3 6 13"
}

test "a farmer expects just the market days that he has heard of, unless they were set by hand" {
  set_time_limit(120s)
  tab = open_at_300()
  expect nights_to(tab, "Kisii", 3)
    == "Away for 2 nights, instead of the 6 expected on leaving. 1,800 600, +1,200 +600"
  expect tab.is_visible("Fri 5 Jun: sells at the next market")
  expect headline(tab) == "27% 4 11 7" and figures(tab)[3] == "+1,740"

  // That leaves Tuesday and Friday, which are now set.
  for button in ["Roads and measures", "Sat in Kisii", "Sat in Kisii"] { tab.click(button) }
  expect nights_to(tab, "Kisii", 3) == "Away for 2 nights. 600 600, +2,400 +600"
  expect headline(tab) == "27% 4 11 7" and figures(tab)[3] == "+1,820"
}
