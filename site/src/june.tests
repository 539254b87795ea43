// A small survey that the page tests share, whose answers have been worked out by hand. June 2026
// begins on a Monday. The farmer has 10 bags, hears news after a day, and trusts it for seven.
//
// Bomet is home. A load is worth 30,000 there from the 1st, and 31,000 from the 8th.
//
// Kisii is a day away, sells on Tuesdays and Fridays, and costs 3,000 to reach.
//
//     Leaves      3-5     6-7     8-9    10-12   13-16   17-23   24-29
//     Promised  +3,000  +1,200   +200   -1,600  -2,500  +6,500   stale
//
//     Leaves      3      4-7     8-10   11-14    15-29
//     Sells on   5th     9th     12th    16th   no quote
//     Made      +1,200   -600   -2,500  +6,500
//
// Narok is two days away, sells on Wednesdays, and costs 5,000 to reach.
//
//     Leaves      4-7    8-10   11-17   18-24   25-29
//     Promised   -800   -1,800  +4,500  +1,800   -900
//
//     Leaves      1-7    8-14   15-21    22-29
//     Made      +5,500  +1,800   -900   no quote
import time

import ./rules/money { Price }
import ./survey/editing { Report }
import ./survey/survey { Closure, Road, Survey, SurveyDate }

// The days run on past either end of the month, so 0 is 31 May and 31 is 1 July.
pub fn date_in_june(day: Int) -> SurveyDate { time.Date.from_day_number(20_604 + day) }

fn add_quotes(edit survey: Survey, town: Str, measure: Str, prices: [(Int, Price)]) {
  editing.add_reports(edit survey, prices.map(((day, price)) => Report {
    date: date_in_june(day),
    town,
    price,
    measure,
  }))
}

pub fn june_survey() -> Survey {
  var survey = Survey {}
  add_quotes(edit survey, "Bomet", "bag", [
    (1, 3000), (8, 3100), (15, 3100), (22, 3100), (29, 3100),
  ])
  add_quotes(edit survey, "Kisii", "tin", [(2, 80), (5, 76), (9, 72), (12, 70), (16, 90)])
  add_quotes(edit survey, "Narok", "kg", [(3, 38), (10, 45), (17, 42), (24, 39)])
  editing.set_usual_weight(edit survey, "bag", 90)
  editing.set_usual_weight(edit survey, "tin", 2.25)
  editing.set_local_weight(edit survey, "Kisii", "tin", 2)
  editing.set_cess(edit survey, "Kisii", 40)
  editing.set_road(edit survey, "Bomet", "Kisii", Road {
    travel_days: 1,
    haul_per_bag: 200,
    fare: 600,
  })

  editing.set_road(edit survey, "Bomet", "Narok", Road {
    travel_days: 2,
    haul_per_bag: 400,
    fare: 1000,
  })

  survey
}

pub fn closure(first: Int, last: Int) -> Closure {
  Closure { first: date_in_june(first), last: date_in_june(last) }
}

pub fn with_narok_road_shut(first: Int, last: Int) -> Survey {
  var survey = june_survey()
  editing.add_closure(edit survey, :road("Narok", "Bomet"), closure(first, last))
  survey
}
