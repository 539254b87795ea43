import json

import ../june { date_in_june }
import ../rules/calendar { Period }
import ../rules/money { Tariff }

// June 2026 begins on a Monday.
fn report(day: Int, town: Str, price: Price, measure: Str) -> Report {
  Report { date: date_in_june(day), town, price, measure }
}

fn survey_of(reports: [Report]) -> Survey {
  var survey = Survey {}
  add_reports(edit survey, reports)
  survey
}

fn bag_prices(survey: Survey, place: Int) -> List<Int> {
  survey.market(survey.towns[place]).quotes.map(quote => quote.value(1))
}

test "a town's own weight comes before the usual one, and a quote with neither is set aside" {
  var survey = survey_of([
    report(1, "Bomet", 100, "tin"), report(2, "Kisii", 100, "tin"), report(9, "Kisii", 41, "Kilo"),
  ])
  expect survey.count_unweighed() == 2
  expect bag_prices(survey, 1) == [3690]

  set_usual_weight(edit survey, "tin", 2)
  set_local_weight(edit survey, "Kisii", "tin", 2.5)
  expect survey.count_unweighed() == 0
  expect bag_prices(survey, 0) == [4500] and bag_prices(survey, 1) == [3600, 3690]

  set_local_weight(edit survey, "Kisii", "tin", none)
  expect bag_prices(survey, 1) == [4500, 3690]
}

test "names are matched however they're typed, and the later of a day's quotes is kept" {
  survey = survey_of([report(1, " Bomet", 100, "Tin"), report(1, "BOMET ", 110, "tin ")])
  expect survey.towns.map(town => town.name) == ["Bomet"]
  expect survey.measures == [Measure { name: "tin" }]
  expect survey.towns[0].entries.values() == [Entry { price: 110, measure: "tin" }]
}

fn market_days(survey: Survey, place: Int) -> List<Weekday> {
  survey.market(survey.towns[place]).days.weekdays
}

test "a stray date doesn't make a market day, whether the days are guessed or standing in" {
  days = [29, 8, 15, 22, 1, 4, 11, 6]
  var survey = survey_of(days.map(day => report(day, "Bomet", 90, "tin")))
  expect market_days(survey, 0) == [0, 3]

  set_usual_weight(edit survey, "tin", 2)
  expect market_days(survey, 0) == [0, 3]
  expect survey.span()
    == Period.between(date_in_june(1).day_number(), date_in_june(29).day_number())
}

type DayInJune = Int where 1 <= it <= 30

test "the market days depend on a town's quotes, and not on how they came" (
  batches: List<List<DayInJune>>,
  deleted: List<DayInJune>,
) {
  var survey = Survey {}
  for days in batches {
    add_reports(edit survey, days.map(day => report(day, "Bomet", 40, "kg")))
  }

  for day in deleted { remove_quote(edit survey, "Bomet", date_in_june(day)) }

  left = Set.of(batches.flat_map(days => days)).filter(day => not deleted.has(day))
  at_once = survey_of(left.map(day => report(day, "Bomet", 40, "kg")))
  for i, town in at_once.towns {
    expect market_days(survey, i) == market_days(at_once, i)
    expect survey.towns[i].schedule() == town.schedule()
  }
}

test "a town that was saved with just its market days keeps them" {
  var survey = json.decode<Survey>(`{"towns":[{"name":"Bomet","market_days":{"weekdays":[4]}}]}`)
  add_reports(edit survey, [report(1, "Bomet", 40, "kg")])
  expect market_days(survey, 0) == [4]
}

test "a road is used once it's complete, and goes both ways with the far town's cess" {
  var survey = survey_of([report(1, "Bomet", 40, "kg"), report(2, "Kisii", 50, "kg")])
  set_cess(edit survey, "Kisii", 30)
  set_road(edit survey, "Kisii", "Bomet", Road { travel_days: 1, fare: 500 })
  expect survey.route(survey.towns[0], survey.towns[1]) is none

  set_road(edit survey, "Kisii", "Bomet", Road { travel_days: 1, haul_per_bag: 200, fare: 500 })
  expect survey.route(survey.towns[0], survey.towns[1])?.tariff_on(0)
    == Tariff { haul_per_bag: 200, cess_per_bag: 30, fare: 500 }
  expect survey.route(survey.towns[1], survey.towns[0])?.tariff_on(0)
    == Tariff { haul_per_bag: 200, cess_per_bag: 0, fare: 500 }

  remove_town(edit survey, "Kisii")
  expect survey.towns.size == 1 and survey.roads.is_empty()
}

test "a road to a town that has gone isn't kept for when it comes back" {
  var survey = survey_of([report(1, "Bomet", 40, "kg"), report(2, "Kisii", 50, "kg")])
  remove_town(edit survey, "Kisii")
  (a, b) = each(("Bomet", "Kisii"), ("Kisii", "Bomet"))
  set_road(edit survey, a, b, Road { travel_days: 1, haul_per_bag: 200, fare: 500 })
  expect survey.roads.is_empty()
}

test "a survey whose last quote is removed has no span" {
  var survey = survey_of([report(1, "Bomet", 40, "kg")])
  remove_quote(edit survey, "Bomet", date_in_june(1))
  expect survey.span() is none
}

test "a measure that has no quotes left is dropped, unless it has a weight" {
  var survey = survey_of([report(1, "Bomet", 90, "tni"), report(2, "Bomet", 90, "bga")])
  add_reports(edit survey, [report(1, "Bomet", 90, "tin")])
  expect survey.measures.map(it => it.name) == ["bga", "tin"]

  set_local_weight(edit survey, "Bomet", "tin", 2)
  for day in 1..=2 { remove_quote(edit survey, "Bomet", date_in_june(day)) }
  expect survey.measures.map(it => it.name) == ["tin"]
}

test "an edit to a town that has gone doesn't land on one with another apostrophe" {
  before = survey_of([report(1, "Murang'a", 40, "kg")])
  var survey = copy before
  remove_quote(edit survey, "Murang’a", date_in_june(1))
  set_cess(edit survey, "Murang’a", 30)
  expect survey == before
}
