import json
import test_tabs { BrowserTab, css, open_tab }

import ../june { date_in_june, june_survey, with_narok_road_shut }
import ../rules/trip { Farmer }
import ../steps {
  add_quote, chances_listed, drop_file, drop_survey, enter, figures, headline, not_stored,
  open_june, open_with, saved_survey, text_saved_by,
}
import ../survey/editing
import ../survey/quote_file
import ../survey/survey { Survey }
import ../survey/survey_file { SurveyFile }

with test_tabs

test "the notices lead an analyst from an empty page to a full chart" {
  tab = open_with(Survey {})
  tab.click("Add quotes")
  expect tab.is_visible("Bring your own quotes")
  drop_file(tab, :quotes, quote_file.write(june_survey()))
  tab.click("Start a new survey")
  expect tab.texts(css(".alert span")) == [
    "10 quotes can’t be converted, for want of a measure’s weight.",
    "There’s no complete road from Bomet to Kisii, Narok.",
  ]
  expect tab.texts(css(".headline h2")) == ["There’s nowhere to go yet."]

  tab.click("Enter the weights")
  for (field, text) in [
    ("Usual kg per bag", "90"), ("Kg per tin in Kisii", "2"), ("Cess in Kisii", "40"),
    ("Days to Kisii", "1"), ("Hauling to Kisii", "200"), ("Fare to Kisii", "600"),
    ("Days to Narok", "2"), ("Hauling to Narok", "400"), ("Fare to Narok", "1000"),
  ] {
    enter(tab, field, text)
  }

  tab.click("Chart")
  expect tab.count(css(".alert")) == 0
  expect figures(tab) == ["5", "13", "10", "+2,806", "−294"]
}

test "news that's always stale is pointed out" {
  tab = open_june()
  enter(tab, "Days for news to arrive", "7")
  expect tab.count(css(".alert")) == 0
  enter(tab, "Days for news to arrive", "8")
  expect tab.is_visible("News this slow is always stale by the time it arrives.")
  expect figures(tab)[..3] == ["0", "0", "0"]
}

test "one quote with no weight is enough for the notice, and judges no trip" {
  var survey = june_survey()
  editing.add_reports(edit survey, [quote_file.read_report("2026-06-19", "Kisii", "900", "debe")])
  tab = open_with(survey)
  expect tab.texts(css(".alert span"))
    == ["1 quote can’t be converted, for want of a measure’s weight."]
  expect figures(tab) == ["5", "13", "10", "+2,806", "−294"]
}

fn days_in_narok(tab: BrowserTab) -> List<Text> {
  tab.click("Roads and measures")
  tab.texts(css("[aria-label$=' in Narok'][aria-pressed='true']"))
}

test "a quote makes a market day only while it has a weight" {
  set_time_limit(120s)
  tab = open_june()
  add_quote(tab, "2026-06-29", "Narok", "700", "debe")
  expect tab.is_visible("Not weighed") and headline(tab) == "28% 5 13 10"
  expect tab.texts(css(".alert span"))
    == ["1 quote can’t be converted, for want of a measure’s weight."]
  expect days_in_narok(tab) == ["Wed"]

  enter(tab, "Usual kg per debe", "18")
  expect days_in_narok(tab) == ["Mon", "Wed"] and headline(tab) == "21% 3 11 14"
  tab.click("Roads and measures")
  enter(tab, "Usual kg per debe", "")
  expect headline(tab) == "28% 5 13 10" and days_in_narok(tab) == ["Wed"]

  // Setting a day by hand starts from the days that are shown.
  tab.click("Sat in Narok")
  expect days_in_narok(tab) == ["Wed", "Sat"]
}

test "a survey that was saved with a day guessed from an unweighed quote opens without it" {
  set_time_limit(120s)
  var survey = june_survey()
  editing.add_reports(edit survey, [quote_file.read_report("2026-06-29", "Narok", "700", "debe")])
  survey.towns[2].market_days.weekdays = [0, 2]
  expect headline(open_with(survey)) == "28% 5 13 10"

  tab = open_tab("/", browser: "other")
  drop_survey(tab, survey_file.write(SurveyFile { survey, home: "", farmer: Farmer {} }))
  tab.click("Go ahead")
  expect headline(tab) == "28% 5 13 10"
  expect survey_file.read(saved_survey(tab)).survey.count_unweighed() == 1
}

test "a quote with no weight doesn't lengthen the days that are studied" {
  set_time_limit(120s)
  tab = open_june()
  add_quote(tab, "2026-06-24", "Narok", "50", "kg")
  still_open = "Narok | 11 Jun 2026 | 19 | +9,000 | 11 of 11 | Still open"
  expect headline(tab) == "67% 12 6 15" and chances_listed(tab, town: "Narok") == [still_open]
  for date in ["2026-07-29", "2026-05-06"] {
    add_quote(tab, date, "Narok", "700", "debe")
    expect headline(tab) == "67% 12 6 15" and chances_listed(tab, town: "Narok") == [still_open]
    expect tab.texts(css(".in-view")) == ["1 Jun 2026 to 29 Jun 2026"]
  }
}

test "if no quote has a weight, the page still asks for the weights" {
  set_time_limit(120s)
  var survey = june_survey()
  editing.remove_town(edit survey, "Narok")
  for measure in ["bag", "tin"] { editing.set_usual_weight(edit survey, measure, none) }
  editing.set_local_weight(edit survey, "Kisii", "tin", none)
  tab = open_with(survey)
  expect tab.texts(css(".alert span"))
    == ["10 quotes can’t be converted, for want of a measure’s weight."]
  expect not tab.is_visible("Begin with some quotes")

  tab.click("Enter the weights")
  expect tab.attribute("Fri in Kisii", "aria-pressed") == "true"
  enter(tab, "Usual kg per bag", "90")
  enter(tab, "Usual kg per tin", "2")
  expect headline(tab) == "14% 1 6 7"
}

test "only the sample is marked as invented" {
  expect open_tab("/").is_visible("Invented sample prices")
  expect not open_june().is_visible("Invented sample prices")
}

test "a damaged survey isn't quietly swapped for the sample" {
  tab = open_june()
  tab.store(:local, "survey", "not JSON")
  tab.reload()
  expect tab.is_visible("The saved survey couldn’t be read, so this is the sample.")
}

fn clear_everything(tab: BrowserTab) {
  for button in ["Quotes", "Clear everything", "Go ahead"] { tab.click(button) }
}

const cut_short = `{"towns":[{"name":"Murang’a",`

test "a damaged survey's text can be saved, even after edits and a reload" {
  set_time_limit(120s)
  tab = open_june()
  expect not tab.is_visible("Save its text")
  tab.store(:local, "survey", cut_short)
  tab.reload()
  expect text_saved_by(tab, "Save its text") == cut_short

  tab.click("Roads and measures")
  enter(tab, "Fare to Kisumu", "20")
  expect tab.is_visible("An earlier survey couldn’t be read, and its text has been kept.")
  expect text_saved_by(tab, "Save its text") == cut_short

  clear_everything(tab)
  tab.reload()
  expect text_saved_by(tab, "Save its text") == cut_short and tab.downloads().size == 3
}

test "a second damaged survey is offered beside the first" {
  set_time_limit(120s)
  tab = open_june()
  tab.store(:local, "survey", cut_short)
  clear_everything(tab)
  tab.store(:local, "survey", "not JSON")
  expect text_saved_by(tab, "Save text 2") == "not JSON"
  clear_everything(tab)
  tab.reload()
  expect ["Save text 1", "Save text 2"].map(it => text_saved_by(tab, it)) == [cut_short, "not JSON"]
}

test "a damaged survey's text is offered by a tab that edits before it hears, or can't save" {
  set_time_limit(120s)
  tab = open_june()
  tab.click("Quotes")
  tab.store(:local, "survey", cut_short, is_heard: false)
  tab.set_storage_full(each(false, true))
  clear_everything(tab)
  expect text_saved_by(tab, "Save its text") == cut_short
}

test "the notice says that it's showing the sample just when it is" {
  set_time_limit(120s)
  tab = open_june()
  tab.store(:local, "survey", cut_short)
  if each(false, true) { tab.reload() }
  expect tab.has_text(css(".alert.danger"), "sample") == tab.is_visible("Invented sample prices")
}

test "opening a survey file mends the storage, even if it's the survey that's showing" {
  tab = open_june()
  text = saved_survey(tab)
  tab.store(:local, "survey", cut_short)
  drop_survey(tab, text)
  tab.click("Go ahead")
  tab.reload()
  expect figures(tab) == ["5", "13", "10", "+2,806", "−294"]
  expect text_saved_by(tab, "Save its text") == cut_short
}

test "a change that can't be saved is reported in sight, and can be kept in a file" {
  set_time_limit(120s)
  tab = open_june()
  tab.resize(360, 640)
  tab.click("Roads and measures")
  tab.set_storage_full(true)
  enter(tab, "Fare to Narok", "20")
  expect tab.is_visible(not_stored) and not tab.overflows_horizontally(css("html"))
  warning = tab.bounding_box(css(".unstored"))
  expect 0.0 < warning.y < 640.0 - warning.height
  expect survey_file.read(text_saved_by(tab, "Save it now")).survey.road("Bomet", "Narok").fare
    == 20
}

test "a load that couldn't be saved is stored with the next edit that can" {
  tab = open_june()
  tab.set_storage_full(true)
  enter(tab, "Load, in 90 kg bags", "7")
  expect tab.is_visible(not_stored)
  tab.set_storage_full(false)
  tab.click("Roads and measures")
  enter(tab, "Fare to Narok", "20")
  expect not tab.is_visible(not_stored)
  tab.reload()
  expect tab.value("Load, in 90 kg bags") == "7"
}

fn discard(tab: BrowserTab, button: Str) {
  tab.click(button)
  tab.click("Go ahead")
}

fn holds_text(tab: BrowserTab, text: Str) -> Bool {
  ["survey", "survey.unread", "survey.unread.2"].any(key => tab.stored(:local, key) == text)
}

test "an unreadable survey's text is discarded only after asking, and the survey shown stays" {
  set_time_limit(180s)
  (is_reloaded, is_edited) = (each(false, true), each(false, true))
  tab = open_june()
  tab.store(:local, "survey", cut_short)
  if is_reloaded { tab.reload() }
  if is_edited {
    tab.click("Roads and measures")
    enter(tab, if is_reloaded { "Fare to Kisumu" } else { "Fare to Narok" }, "20")
  }

  shown = headline(tab)
  tab.click("Discard its text")
  tab.click("Cancel")
  expect text_saved_by(tab, "Save its text") == cut_short and holds_text(tab, cut_short)

  discard(tab, "Discard its text")
  expect tab.count(css(".alert")) == 0 and headline(tab) == shown
  expect tab.is_enabled("Undo") == is_edited
  tab.reload()
  expect tab.count(css(".alert")) == 0 and headline(tab) == shown
  expect not holds_text(tab, cut_short)
}

test "discarding one text leaves the other on offer, in every tab" {
  set_time_limit(120s)
  (tab, other) = (open_june(), open_tab("/"))
  tab.store(:local, "survey.unread", cut_short)
  tab.store(:local, "survey.unread.2", "not JSON")
  discard(tab, "Discard text 1")
  expect [tab, other].map(it => text_saved_by(it, "Save its text")) == ["not JSON", "not JSON"]
}

test "discarding doesn't erase a survey that another tab saved while it was asking" {
  set_time_limit(120s)
  tab = open_june()
  tab.store(:local, "survey", cut_short)
  tab.click("Discard its text")
  theirs = json.encode(with_narok_road_shut(14, 16))
  tab.store(:local, "survey.unread", cut_short, is_heard: false)
  tab.store(:local, "survey", theirs, is_heard: each(false, true))
  tab.click("Go ahead")
  expect tab.stored(:local, "survey") == theirs and not holds_text(tab, cut_short)
  expect tab.count(css(".alert")) == 0
}

test "discarding keeps a change that there was no room to save, and saves it if there now is" {
  set_time_limit(120s)
  tab = open_june()
  tab.store(:local, "survey", cut_short)
  tab.set_storage_full(true)
  tab.click("Roads and measures")
  enter(tab, "Fare to Narok", "20")
  is_still_full = each(false, true)
  tab.set_storage_full(is_still_full)
  discard(tab, "Discard its text")
  expect not holds_text(tab, cut_short) and not tab.is_visible("Save its text")
  if not is_still_full {
    tab.reload()
    tab.click("Roads and measures")
  }

  expect tab.value("Fare to Narok") == "20"
}

fn ten_years_in_40_towns() -> Text {
  var text = "date,town,price,measure\n"
  for town in 1..=40 {
    for day in 0..3650 {
      text.add("{date_in_june(-day)},Town {town},{30 + (day + town) % 20},kg\n")
    }
  }

  text
}

test "every screen warns of a survey that's too large to store, until that's undone" {
  set_time_limit(10m)
  tab = open_june()
  drop_file(tab, :quotes, ten_years_in_40_towns())
  tab.click("Add to this one")
  if tab.is_visible("Dismiss") { tab.click("Dismiss") }
  tab.click("Roads and measures")
  enter(tab, "Fare to Kisii", "777")
  for name in ["Chart", "Roads and measures", "Quotes"] {
    tab.click(name)
    expect tab.is_visible(not_stored) and not tab.is_visible("Dismiss")
  }

  kept = survey_file.read(saved_survey(tab)).survey
  expect kept.road("Bomet", "Kisii").fare == 777 and kept.count_quotes() == 146_014

  tab.click("Undo")
  expect tab.is_visible(not_stored)
  tab.click("Undo")
  expect not tab.is_visible(not_stored)
  tab.reload()
  expect headline(tab) == "28% 5 13 10" and not tab.is_visible(not_stored)
}
