// A small survey that the page tests share, whose answers have been worked out by hand. June 2026
// begins on a Monday. The farmer has 10 bags, hears news after a day, and trusts it for seven.
//
// Bomet is home. A load is worth 30,000 there from the 1st, and 31,000 from the 8th.
//
// Kisii is a day away, sells on Tuesdays and Fridays, and costs 3,000 to reach.
//
//     Leaves      3-5     6-7     8-9    10-12   13-16   17-23   24-29
//     Promised  +3,000  +1,200   +200   -1,600  -2,500  +6,500   stale
//
//     Leaves      3      4-7     8-10   11-14    15-29
//     Sells on   5th     9th     12th    16th   no quote
//     Made      +1,200   -600   -2,500  +6,500
//
// Narok is two days away, sells on Wednesdays, and costs 5,000 to reach.
//
//     Leaves      4-7    8-10   11-17   18-24   25-29
//     Promised   -800   -1,800  +4,500  +1,800   -900
//
//     Leaves      1-7    8-14   15-21    22-29
//     Made      +5,500  +1,800   -900   no quote
import json
import test_tabs { BrowserTab, open_blank_tab }

import ./rules/calendar { Day }
import ./survey/editing { Report }
import ./survey/survey { Closure, Road, Survey }
import ./rules/money { Price }
import ./words

pub fn june(day: Int) -> Day { 20_604 + day }

fn add_quotes(edit survey: Survey, town: Str, measure: Str, prices: [(Int, Price)]) {
  editing.add_reports(edit survey, prices.map(((day, price)) => Report {
    date: words.date_of(june(day)),
    town,
    price,
    measure,
  }))
}

pub fn june_survey() -> Survey {
  var survey = Survey {}
  add_quotes(edit survey, "Bomet", "bag", [
    (1, 3000), (8, 3100), (15, 3100), (22, 3100), (29, 3100),
  ])
  add_quotes(edit survey, "Kisii", "tin", [(2, 80), (5, 76), (9, 72), (12, 70), (16, 90)])
  add_quotes(edit survey, "Narok", "kg", [(3, 38), (10, 45), (17, 42), (24, 39)])
  editing.set_usual_weight(edit survey, "bag", 90)
  editing.set_usual_weight(edit survey, "tin", 2.25)
  editing.set_local_weight(edit survey, "Kisii", "tin", 2)
  editing.set_cess(edit survey, "Kisii", 40)
  editing.set_road(edit survey, "Bomet", "Kisii", Road {
    travel_days: 1,
    haul_per_bag: 200,
    fare: 600,
  })

  editing.set_road(edit survey, "Bomet", "Narok", Road {
    travel_days: 2,
    haul_per_bag: 400,
    fare: 1000,
  })

  survey
}

pub fn closure(first: Int, last: Int) -> Closure {
  Closure { first: words.date_of(june(first)), last: words.date_of(june(last)) }
}

pub fn with_narok_road_shut(first: Int, last: Int) -> Survey {
  var survey = june_survey()
  editing.add_closure(edit survey, :road("Narok", "Bomet"), closure(first, last))
  survey
}

pub fn open_with(survey: Survey) -> BrowserTab {
  tab = open_blank_tab()
  tab.store(:local, "survey", json.encode(survey))
  tab.visit("/")
  tab
}

pub fn open_june() -> BrowserTab { open_with(june_survey()) }

pub fn enter(tab: BrowserTab, field: Str, text: Str) {
  tab.type(field, text)
  tab.press("tab")
}

pub const night_field = "Cost of a night away, KSh"

pub const not_stored =
  "This survey isn’t stored in this browser, so a reload would lose its changes. "
    + "“Save survey”, on the Quotes screen, keeps them in a file."

// The trips that gained, didn't gain and are unjudged, and then the mean promise and result.
pub fn figures(tab: BrowserTab) -> List<Text> { tab.texts(test_tabs.css(".headline dd")) }

pub const surface = "Gaps by day"

// How many pixels into the chart the middle of a day is, while all of June is in view.
pub fn x_of(tab: BrowserTab, day: Int) -> F64 {
  tab.bounding_box(surface).width * (F64(day) - 0.5) / 29.0
}

// The headline's rate, and the trips that gained, didn't gain and are unjudged.
pub fn headline(tab: BrowserTab) -> Text {
  tab.click("Chart")
  (tab.texts(test_tabs.css(".headline strong")) + figures(tab)[..3]).join(" ")
}

// Each row of a panel's table, as its first `width` cells.
pub fn rows_of(tab: BrowserTab, panel: Str, width: Int) -> List<Text> {
  List.filled_by(tab.count(test_tabs.css(".{panel} tbody tr:has(td + td)")), i => {
    tab.texts(test_tabs.css(".{panel} tbody tr:nth-child({i + 1}) td"))[..width].join(" | ")
  })
}

pub fn pick_trip(tab: BrowserTab, town: Str, day: Int) {
  tab.click("Chart")
  tab.type("Destination", town)
  shown = tab.texts(test_tabs.css(".ticket h2"))[0].cut(' ').0.to_int() else panic("it's a date")
  for _ in day..shown { tab.click("Leave a day earlier") }
  for _ in shown..day { tab.click("Leave a day later") }
}

// The days on which a trip arrives and sells, and then what it was promised and what it made.
pub fn trip_to(tab: BrowserTab, town: Str, day: Int) -> Text {
  pick_trip(tab, town, day)
  days = tab.texts(test_tabs.css(".story b"))[1..].map(step => Text(step.cut(':').0))
  (days + tab.texts(test_tabs.css(".line-gain td"))).join(", ")
}

pub fn fill_in(tab: BrowserTab, entries: [(Str, Str)]) {
  for (label, text) in entries { tab.type(label, text) }
}

pub fn add_quote(tab: BrowserTab, date: Str, town: Str, price: Str, measure: Str) {
  tab.click("Quotes")
  fill_in(tab, [("Date", date), ("Market town", town), ("Per", measure), ("Price, KSh", price)])
  tab.click("Add quote")
}

// Adds a change to the road between Bomet and Narok.
pub fn add_change(tab: BrowserTab, date: Str, days: Str, hauling: Str, fare: Str) {
  tab.click("Roads and measures")
  tab.click("Add a change")
  fill_in(tab, [
    ("And", "Narok"),
    ("From", date),
    ("Days", days),
    ("Hauling per 90 kg, KSh", hauling),
    ("Fare, KSh", fare),
  ])
  tab.click("Save change")
}

fn save_closure(tab: BrowserTab, first: Str, last: Str) {
  fill_in(tab, [("First day shut", first), ("Last day shut", last)])
  tab.click("Save closure")
}

// Shuts the road between Bomet and Narok, from its far end.
pub fn shut_road(tab: BrowserTab, first: Str, last: Str) {
  tab.click("Roads and measures")
  tab.click("Shut a road")
  fill_in(tab, [("Between", "Narok"), ("And", "Bomet")])
  save_closure(tab, first, last)
}

pub fn shut_market(tab: BrowserTab, town: Str, first: Str, last: Str) {
  tab.click("Roads and measures")
  tab.click("Shut a market")
  tab.type("Market", town)
  save_closure(tab, first, last)
}
