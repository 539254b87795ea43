// What the page tests share: ways to open the page, to work it and to read it back.
import json
import random
import test_tabs { BrowserTab, css, open_blank_tab }

import ./june { june_survey }
import ./survey/survey { Survey }

pub fn open_with(survey: Survey) -> BrowserTab {
  tab = open_blank_tab()
  tab.store(:local, "survey", json.encode(survey))
  tab.visit("/")
  tab
}

pub fn open_june() -> BrowserTab { open_with(june_survey()) }

pub fn open_setup() -> BrowserTab {
  tab = open_june()
  tab.click("Roads and measures")
  tab
}

pub fn enter(tab: BrowserTab, field: Str, text: Str) {
  tab.type(field, text)
  tab.press("tab")
}

pub const night_field = "Cost of a night away, KSh"

pub fn open_at_300(survey: Survey = june_survey()) -> BrowserTab {
  tab = open_with(survey)
  enter(tab, night_field, "300")
  tab
}

// The trips that gained, didn't gain and are unjudged, and then the mean promise and result.
pub fn figures(tab: BrowserTab) -> List<Text> { tab.texts(css(".headline dd")) }

pub const surface = "Gaps by day"

// How many pixels into the chart the middle of a day is, while all of June is in view.
pub fn x_of(tab: BrowserTab, day: Int) -> F64 {
  tab.bounding_box(surface).width * (F64(day) - 0.5) / 29.0
}

// The headline's rate, and the trips that gained, didn't gain and are unjudged.
pub fn headline(tab: BrowserTab) -> Text {
  tab.click("Chart")
  (tab.texts(css(".headline strong")) + figures(tab)[..3]).join(" ")
}

// Each row of a panel's table, as its first `width` cells.
pub fn rows_of(tab: BrowserTab, panel: Str, width: Int) -> List<Text> {
  List.filled_by(tab.count(css(".{panel} tbody tr:has(td + td)")), i => {
    tab.texts(css(".{panel} tbody tr:nth-child({i + 1}) td"))[..width].join(" | ")
  })
}

// The list of chances, or just those in one town.
pub fn chances_listed(tab: BrowserTab, town: Str = "") -> List<Text> {
  rows_of(tab, "chances", 6).filter(row => row.starts_with(town))
}

pub fn pick_trip(tab: BrowserTab, town: Str, day: Int) {
  tab.click("Chart")
  tab.type("Destination", town)
  shown = tab.texts(css(".ticket h2"))[0].cut(' ').0.to_int() else panic("it's a date")
  for _ in day..shown { tab.click("Leave a day earlier") }
  for _ in shown..day { tab.click("Leave a day later") }
}

// The days on which a trip arrives and sells, and then what it was promised and what it made.
pub fn trip_to(tab: BrowserTab, town: Str, day: Int) -> Text {
  pick_trip(tab, town, day)
  days = tab.texts(css(".story b"))[1..].map(step => Text(step.cut(':').0))
  (days + tab.texts(css(".line-gain td"))).join(", ")
}

pub fn books_line(tab: BrowserTab, name: Str) -> Text {
  tab.texts(css(".line-{name} td")).join(" ")
}

// The end of a trip's story, and then its nights and its gain, as promised and on arrival.
pub fn nights_to(tab: BrowserTab, town: Str, day: Int) -> Text {
  pick_trip(tab, town, day)
  told = tab.texts(css(".story p")).last() else panic("there's a trip")
  "{told} {books_line(tab, "nights_away")}, {books_line(tab, "gain")}"
}

pub fn fill_in(tab: BrowserTab, entries: [(Str, Str)]) {
  for (label, text) in entries { tab.type(label, text) }
}

pub fn type_quote(tab: BrowserTab, date: Str, town: Str, price: Str, measure: Str) {
  tab.click("Quotes")
  fill_in(tab, [("Date", date), ("Market town", town), ("Per", measure), ("Price, KSh", price)])
}

pub fn add_quote(tab: BrowserTab, date: Str, town: Str, price: Str, measure: Str) {
  type_quote(tab, date, town, price, measure)
  tab.click("Add quote")
}

pub fn add_narok_change(tab: BrowserTab, date: Str, days: Str, hauling: Str, fare: Str) {
  tab.click("Roads and measures")
  tab.click("Add a change")
  fill_in(tab, [
    ("And", "Narok"),
    ("From", date),
    ("Days", days),
    ("Hauling per 90 kg, KSh", hauling),
    ("Fare, KSh", fare),
  ])
  tab.click("Save change")
}

fn save_closure(tab: BrowserTab, first: Str, last: Str) {
  fill_in(tab, [("First day shut", first), ("Last day shut", last)])
  tab.click("Save closure")
}

// It's entered from the far end, since a road is the same both ways.
pub fn shut_narok_road(tab: BrowserTab, first: Str, last: Str) {
  tab.click("Roads and measures")
  tab.click("Shut a road")
  fill_in(tab, [("Between", "Narok"), ("And", "Bomet")])
  save_closure(tab, first, last)
}

pub fn shut_market(tab: BrowserTab, town: Str, first: Str, last: Str) {
  tab.click("Roads and measures")
  tab.click("Shut a market")
  tab.type("Market", town)
  save_closure(tab, first, last)
}

// The two panels that take files.
pub table Panel | screen: Str          | selector: Str {
  quotes        | "Quotes"             | ".files"
  changes       | "Roads and measures" | ".changes"
}

pub fn drop_file(tab: BrowserTab, panel: Panel, contents: [u8], name: Str = "rows.csv") {
  tab.click(panel.screen)
  tab.add_file(
    name,
    if name.ends_with(".json") { "application/json" } else { "text/csv" },
    contents,
  )
  tab.drop_files(css(panel.selector), [name])
}

pub fn drop_survey(tab: BrowserTab, text: Str) {
  drop_file(tab, :quotes, text, name: "survey.json")
}

pub fn text_saved_by(tab: BrowserTab, button: Str) -> Text {
  tab.click(button)
  (tab.downloads().last() else panic("it was saved")).text()
}

pub fn saved_survey(tab: BrowserTab) -> Text {
  tab.click("Quotes")
  text_saved_by(tab, "Save survey")
}

pub fn stored_survey(tab: BrowserTab) -> Survey {
  json.decode<Survey>(tab.stored(:local, "survey") else panic("it's saved"))
}

// Saves an edit as another tab would, which this one may not hear of.
pub fn edit_elsewhere(tab: BrowserTab, make_edit: fn(edit Survey), is_heard: Bool = false) {
  var theirs = stored_survey(tab)
  make_edit(edit theirs)
  tab.store(:local, "survey", json.encode(theirs), is_heard: is_heard)
}

// One long run is drawn, since opening a tab for each of many short ones takes minutes.
pub fn draw<T: Copy + Owned>(count: Size, possible: [T]) -> List<T> {
  var rng = random.new(2026), steps = List<T>()
  for _ in 0..count { steps.push(possible[rng.below(possible.size)]) }

  steps
}
