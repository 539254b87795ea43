import test_tabs { BrowserTab, css, open_blank_tab, open_tab }

import ../june { june_survey }
import ../rules/calendar { MarketDays }
import ../steps {
  add_narok_change, add_quote, drop_file, drop_survey, enter, figures, headline, night_field,
  open_june, open_with, rows_of, saved_survey, shut_market, shut_narok_road,
}
import ../survey/survey { Town }
import ../survey/written

with test_tabs

const july =
  "date,town,price,measure\n2026-07-01,Narok,50,kg\n2026-06-17,narok,30,kg\nJuly,Narok,1,kg"

fn quotes_listed(tab: BrowserTab) -> List<Text> { rows_of(tab, "quotes", 3) }

test "a file is described before anything changes" {
  tab = open_june()
  drop_file(tab, :quotes, july)
  expect tab.is_visible("2 quotes found") and tab.is_visible("1 row will be skipped.")
  expect tab.has_text(css("dialog li"), "Row 4: The date")
  expect tab.is_visible("Adding replaces what’s here for 1 row.")
  tab.click("Cancel")
  expect tab.is_disabled("Undo")
}

test "the preview counts all the rows that it skips, and explains the first five" {
  tab = open_june()
  bad_rows = "June,Narok,40,kg\n".repeat(8)
  drop_file(tab, :quotes, "date,town,price,measure\n{bad_rows}2026-06-30,Bomet,35,kg")
  expect tab.is_visible("1 quote found") and tab.is_visible("8 rows will be skipped.")
  reason = "The date has to be from 1970 to 2099, and written like 2026-06-30."
  expect tab.texts(css("dialog li")) == [2, 3, 4, 5, 6].map(row => "Row {row}: {reason}")
}

test "added quotes join the survey, and the chart opens on all of it" {
  tab = open_june()
  tab.click("Market days")
  tab.click("Cursors to this view")
  drop_file(tab, :quotes, july)
  tab.click("Add to this one")
  expect tab.texts(css(".in-view")) == ["1 Jun 2026 to 1 Jul 2026"]

  // Narok is now open only from the 11th to the 17th, and every trip there loses.
  expect figures(tab)[..3] == ["1", "13", "7"]
}

test "a new survey has just the file's quotes, until that's undone" {
  tab = open_june()
  drop_file(tab, :quotes, july)
  tab.click("Start a new survey")
  tab.click("Quotes")
  tab.click("Save quotes")
  expect tab.downloads()[0].text().lines()[1..]
    == ["2026-06-17,Narok,30.00,kg", "2026-07-01,Narok,50.00,kg"]
  tab.click("Undo")
  expect tab.count(css("tbody tr")) == 14
}

test "a saved file starts with the mark that tells a spreadsheet it's UTF-8" {
  tab = open_june()
  drop_file(tab, :quotes, "date,town,price,measure\n2026-07-01,Murang’a,50,kg")
  tab.click("Start a new survey")
  tab.click("Quotes")
  tab.click("Save quotes")
  expect tab.downloads()[0].body
    == "\u{feff}date,town,price,measure\r\n2026-07-01,Murang’a,50.00,kg\r\n".bytes
}

test "of a file's two quotes for a day the later is kept, and the preview says so" {
  tab = open_june()
  drop_file(tab, :quotes, "date,town,price,measure\n2026-07-01,Narok,50,kg\n2026-07-01,NAROK,45,kg")
  expect tab.is_visible("A town has one quote a day, so 1 row will give way to a later one.")
  tab.click("Start a new survey")
  tab.click("Quotes")
  expect tab.texts(css("tbody td"))[..3] == ["1 Jul 2026", "Narok", "45"]
}

test "the sample is marked as invented until a new survey replaces it" {
  set_time_limit(120s)
  tab = open_tab("/")
  drop_file(tab, :quotes, july)
  tab.click("Add to this one")
  expect tab.is_visible("Invented sample prices")
  drop_file(tab, :quotes, july)
  tab.click("Start a new survey")
  expect not tab.is_visible("Invented sample prices")
}

test "a file that isn't quotes is refused with a reason" {
  tab = open_june()
  drop_file(tab, :quotes, "Dear Wanjiru,")
  expect tab.is_visible("The first row has to name the columns date, town, price and measure.")
}

test "a file with two price columns is refused, and one with two notes is read" {
  tab = open_june()
  drop_file(tab, :quotes, "date,town,price,measure,Price\n2026-07-01,Narok,50,kg,45")
  expect tab.is_visible("That file has more than one price column. Rename or remove all but one.")
  expect not tab.is_visible("1 quote found")
  drop_file(tab, :quotes, "date,town,price,measure,note,note\n2026-07-01,Narok,50,kg,wet,late")
  expect tab.is_visible("1 quote found")
}

test "a file with no usable row can't wipe the survey" {
  tab = open_june()
  drop_file(tab, :quotes, "date,town,price,measure")
  expect tab.is_disabled("Start a new survey")
}

test "the survey can be cleared, and the sample brought back" {
  tab = open_june()
  tab.click("Quotes")
  tab.click("Clear everything")
  tab.click("Go ahead")
  expect tab.is_visible("There are no quotes yet.")
  tab.click("Load the sample")
  tab.click("Go ahead")
  tab.click("Save quotes")
  expect tab.downloads()[0].name == "invented-quotes.csv"
}

test "a town is one town however its apostrophe is typed" {
  tab = open_june()
  drop_file(
    tab,
    :quotes,
    "date,town,price,measure\n2026-06-02,Murang'a,40,kg\n2026-06-09,Murang’a,41,kg",
  )
  tab.click("Start a new survey")
  tab.click("Quotes")
  expect quotes_listed(tab) == ["9 Jun 2026 | Murang'a | 41", "2 Jun 2026 | Murang'a | 40"]

  add_quote(tab, "2026-06-09", "Murang‘a", "42", "kg")
  expect tab.is_visible("Replaced the quote for Murang‘a on 9 Jun 2026.")
  expect quotes_listed(tab) == ["9 Jun 2026 | Murang'a | 42", "2 Jun 2026 | Murang'a | 40"]
}

const both_spellings =
  "date,town,price,measure\n2026-06-09,Murang’a,41,kg\n2026-06-09,Murang'a,40,kg"

fn open_with_both_spellings() -> BrowserTab {
  tuesdays = MarketDays { weekdays: [1] }
  towns = ["Bomet", "Murang'a", "Murang’a"].map(name => Town(name, :set(tuesdays)))
  open_with(Survey { towns })
}

test "a survey that was saved with both spellings keeps both, and each takes its own" {
  tab = open_with_both_spellings()
  drop_file(tab, :quotes, both_spellings)
  expect tab.is_visible(
    "A town has one quote a day, so 1 row will give way to a later one. "
      + "The survey that’s here keeps two spellings apart, so adding to it makes that 0."
  )
  tab.click("Add to this one")
  tab.type("Home market", "Murang’a")
  tab.reload()
  expect tab.value("Home market") == "Murang’a"
  tab.click("Quotes")
  expect quotes_listed(tab).sorted() == ["9 Jun 2026 | Murang'a | 40", "9 Jun 2026 | Murang’a | 41"]
}

test "home is still home in a new survey that spells it with another apostrophe" {
  tab = open_with_both_spellings()
  drop_file(tab, :quotes, both_spellings)
  tab.click("Add to this one")
  tab.type("Home market", "Murang’a")
  drop_file(tab, :quotes, "{july}\n2026-06-09,Murang'a,40,kg")
  tab.click("Start a new survey")
  expect tab.value("Home market") == "Murang'a"
}

// June's survey with no fare to Narok, a Saturday market in Kisii and a load of 7 bags.
fn open_edited_june() -> BrowserTab {
  tab = open_june()
  tab.click("Roads and measures")
  enter(tab, "Fare to Narok", "")
  tab.click("Sat in Kisii")
  tab.click("Chart")
  enter(tab, "Load, in 90 kg bags", "7")
  tab
}

fn findings(tab: BrowserTab) -> List<Text> {
  tab.click("Chart")
  tab.texts(css(".alert span, .headline p, .headline dd, .closing p, .chances td"))
}

test "a saved survey gives the same figures in another browser, until that's undone" {
  set_time_limit(120s)
  first = open_edited_june()
  text = saved_survey(first)
  other = open_tab("/", browser: "other")
  drop_survey(other, text)
  expect other.has_text(css("dialog"), "It holds 3 towns and 14 quotes.")
  other.click("Cancel")
  expect other.is_visible("Invented sample prices") and other.is_disabled("Undo")
  expect other.stored(:local, "survey") is none and other.stored(:local, "choices") is none

  drop_survey(other, text)
  other.click("Go ahead")

  // Leaving on the 3rd gains 660. The 4th sells on a Saturday, which has no quote, and the 5th to
  // the 7th lose 600 each. The 8th and the 9th now promise -40, and the 17th to the 23rd are
  // unjudged.
  expect figures(other)[..3] == ["1", "3", "8"]
  expect findings(other) == findings(first) and not other.is_visible("Invented sample prices")
  expect other.value("Load, in 90 kg bags") == "7"
  other.click("Roads and measures")
  expect other.value("Fare to Narok") == "" and other.value("Hauling to Narok") == "400"

  other.click("Undo")
  expect other.texts(css(".towns tbody b")) == ["Kitale", "Kisumu", "Nairobi", "Kitui", "Lodwar"]
  expect other.is_visible("Invented sample prices")
}

test "an opened survey has its home and farmer, and takes further edits the same way" {
  set_time_limit(120s)
  first = open_edited_june()
  first.type("Home market", "Kisii")
  enter(first, "Days for news to arrive", "2")
  enter(first, "Days a quote stays fresh", "9")

  other = open_tab("/", browser: "other")
  drop_survey(other, saved_survey(first))
  other.click("Go ahead")
  other.reload()
  expect ["Home market", "Days for news to arrive", "Days a quote stays fresh"].map(
    field => other.value(field)
  ) == ["Kisii", "2", "9"]

  // Narok's days are still guessed, so they follow a Thursday's quote. Kisii's were set.
  for tab in [first, other] {
    drop_file(
      tab,
      :quotes,
      "date,town,price,measure\n2026-06-25,Narok,40,kg\n2026-06-25,Kisii,80,tin",
    )
    tab.click("Add to this one")
    tab.click("Roads and measures")
    expect tab.attribute("Thu in Narok", "aria-pressed") == "true"
    expect tab.attribute("Thu in Kisii", "aria-pressed") == "false"
  }

  expect findings(other) == findings(first) and saved_survey(other) == saved_survey(first)
}

test "the sample is still marked as invented when its file is opened" {
  set_time_limit(120s)
  first = open_tab("/", browser: "other")
  text = saved_survey(first)
  expect first.downloads()[0].name == "invented-survey.json"
  tab = open_june()
  drop_survey(tab, text)
  tab.click("Go ahead")
  expect tab.is_visible("Invented sample prices") and findings(tab) == findings(first)
}

test "a damaged survey file is refused with a reason, and changes nothing" {
  text = saved_survey(open_edited_june())
  tab = open_tab("/", browser: "other")
  for (damaged, reason) in [
    (text[..text.size / 2], "It’s cut short or garbled."),
    (text.replace(`"bags":7`, `"bags":1001`), "Enter 1 to 1,000 bags."),
    ("", "It’s cut short or garbled."),
    (text.replace(`"cess_per_bag":40,`, ""), "A part of it is missing."),
    (text.replace(`"name":"Narok"`, `"name":"Kisii"`), "A town has no name, or is there twice."),
  ] {
    drop_survey(tab, damaged)
    expect tab.has_text(css(".files [role='alert']"), reason) and not tab.is_visible("Go ahead")
    expect tab.stored(:local, "survey") is none and tab.stored(:local, "choices") is none
  }
}

test "names that mean something to a browser's JSON come back from a survey file" {
  var survey = june_survey()
  for name in ["__proto__", "2", "\"é\\"] {
    editing.add_reports(edit survey, [written.read_report("2026-06-02", name, "42.05", name)])
    editing.set_local_weight(edit survey, "Kisii", name, 0.29)
  }

  text = saved_survey(open_with(survey))
  tab = open_tab("/", browser: "other")
  drop_survey(tab, text)
  tab.click("Go ahead")
  expect survey_file.read(saved_survey(tab)).survey == survey
}

test "changes and closures come back from a survey file in another browser" {
  set_time_limit(120s)
  first = open_june()
  add_narok_change(first, "2026-06-14", "", "600", "")
  add_narok_change(first, "2026-06-12", "5", "", "500")
  shut_narok_road(first, "2026-06-14", "2026-06-16")
  shut_market(first, "Kisii", "2026-06-12", "2026-06-12")

  other = open_tab("/", browser: "other")
  drop_survey(other, saved_survey(first))
  other.click("Go ahead")

  // Kisii has 3 that gain, 4 that don't and 7 unjudged. For Narok, the 11th gains, the 12th,
  // 13th, 17th and 18th sell on the 24th and lose, and the 19th to the 24th are unjudged.
  expect headline(other) == "33% 4 8 13" and findings(other) == findings(first)
  other.click("Roads and measures")
  expect rows_of(other, "changes", 5) == [
    "12 Jun 2026 | Bomet – Narok | 5 | As before | 500",
    "14 Jun 2026 | Bomet – Narok | As before | 600 | As before",
  ]
  expect rows_of(other, "closures", 3) == [
    "Kisii market | 12 Jun 2026 | 12 Jun 2026",
    "Bomet – Narok road | 14 Jun 2026 | 16 Jun 2026",
  ]
}

// June's survey, as the page wrote it before roads could change or shut.
const older_june = `{"towns":[`
  + `{"name":"Bomet","market_days":{"weekdays":[0]},"has_guessed_days":true,"cess_per_bag":0,`
  + `"local_weights":{},"entries":{"2026-06-01":{"price":3000.00,"measure":"bag"},`
  + `"2026-06-08":{"price":3100.00,"measure":"bag"},"2026-06-15":{"price":3100.00,"measure":"bag"},`
  + `"2026-06-22":{"price":3100.00,"measure":"bag"},"2026-06-29":{"price":3100.00,"measure":"bag"}}},`
  + `{"name":"Kisii","market_days":{"weekdays":[1,4]},"has_guessed_days":true,"cess_per_bag":40,`
  + `"local_weights":{"tin":2.00},"entries":{"2026-06-02":{"price":80.00,"measure":"tin"},`
  + `"2026-06-05":{"price":76.00,"measure":"tin"},"2026-06-09":{"price":72.00,"measure":"tin"},`
  + `"2026-06-12":{"price":70.00,"measure":"tin"},"2026-06-16":{"price":90.00,"measure":"tin"}}},`
  + `{"name":"Narok","market_days":{"weekdays":[2]},"has_guessed_days":true,"cess_per_bag":0,`
  + `"local_weights":{},"entries":{"2026-06-03":{"price":38.00,"measure":"kg"},`
  + `"2026-06-10":{"price":45.00,"measure":"kg"},"2026-06-17":{"price":42.00,"measure":"kg"},`
  + `"2026-06-24":{"price":39.00,"measure":"kg"}}}],`
  + `"measures":[{"name":"bag","usual_weight":90.00},{"name":"tin","usual_weight":2.25}],`
  + `"roads":[[["Bomet","Kisii"],{"travel_days":1,"haul_per_bag":200,"fare":600}],`
  + `[["Bomet","Narok"],{"travel_days":2,"haul_per_bag":400,"fare":1000}]],`
  + `"has_invented_quotes":false}`

test "a file from before roads could change opens with the same figures" {
  set_time_limit(120s)
  tab = open_tab("/")
  farmer = `{"bags":10,"news_delay":1,"shelf_life":7}`
  drop_survey(tab, `{"survey":` + older_june + `,"home":"","farmer":` + farmer + "}")
  tab.click("Go ahead")
  expect headline(tab) == "28% 5 13 10"
}

test "a survey that was stored before roads could change has the same figures" {
  tab = open_blank_tab()
  tab.store(:local, "survey", older_june)
  tab.visit("/")
  expect headline(tab) == "28% 5 13 10" and tab.count(css(".alert")) == 0
}

// June's survey file, as the page wrote it before nights were counted.
const june_without_nights = `{"survey":`
  + older_june
    .replace(`"}}}`, `"}},"closures":[]}`)
    .replace(`"fare":600`, `"fare":600,"changes":{},"closures":[]`)
    .replace(`"fare":1000`, `"fare":1000,"changes":{},"closures":[]`)
  + `,"home":"","farmer":{"bags":10,"news_delay":1,"shelf_life":7}}`

test "opening a file replaces the cost of a night, and Undo leaves it alone" {
  set_time_limit(120s)
  first = open_june()
  enter(first, night_field, "300")
  expect first.is_disabled("Undo")
  text = saved_survey(first)

  other = open_tab("/", browser: "other")
  drop_survey(other, text.replace(`"night_cost":300`, `"night_cost":1000001`))
  expect other.has_text(css(".files [role='alert']"), "Enter 0 to 1,000,000 whole shillings.")
  expect other.stored(:local, "survey") is none and other.stored(:local, "choices") is none

  drop_survey(other, text)
  expect other.has_text(css("dialog"), "the cost of a night")
  other.click("Go ahead")
  expect other.value(night_field) == "300" and headline(other) == "27% 4 11 7"
  other.click("Undo")
  expect other.value(night_field) == "300" and other.is_visible("Invented sample prices")

  drop_survey(other, june_without_nights)
  other.click("Go ahead")
  expect other.value(night_field) == "0" and headline(other) == "28% 5 13 10"
}

test "a file has to lack all that an older format lacks, or none of it" {
  set_time_limit(120s)
  tab = open_june()
  no_changes = saved_survey(tab).replace(`,"changes":{}`, "")
  no_closures_either = no_changes.replace(`,"closures":[]`, "")
  night = `,"night_cost":0`
  for damaged in [no_closures_either, no_changes.replace(night, "")] {
    drop_survey(tab, damaged)
    expect tab.texts(css(".files [role='alert']"))
      == ["That survey file can’t be opened. A part of it is missing."]
  }

  drop_survey(tab, no_closures_either.replace(night, ""))
  tab.click("Go ahead")
  expect headline(tab) == "28% 5 13 10"
}
