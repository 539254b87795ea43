import json

import ../rules/calendar { Period }
import ../rules/trip { Farmer }
import ./destinations { destinations_from, tally_during }
import ./survey { Change }

test "the sample is complete, and reads back as it was saved" {
  survey = make_survey()
  expect survey.count_unweighed() == 0 and survey.roads.size == 10
  for town in survey.towns {
    expect town.entries.size > 250
    expect town.entries.all((date, _) => town.market_days.has(date.day_number()))
    expect survey.market(town).quotes.all(quote => 1500 < quote.value(1) < 9000)
  }

  expect json.try_decode<Survey>(json.encode(survey)) == survey
}

test "with hauling up by half from January 2023, 391 of Kitale's 1,174 later trips are left" {
  var survey = make_survey()
  date = time.Date.of(2023, 1, 1) else panic("there's such a day")
  expect trips_since(survey, date) == 1174
  for _, edit road in survey.roads {
    road.changes[date] = Change { haul_per_bag: road.haul_per_bag.map(it => Charge(it * 3 / 2)) }
  }

  expect trips_since(survey, date) == 391
}

fn trips_since(survey: Survey, date: time.Date) -> Int {
  span = survey.span() else panic("it has quotes")
  reached = destinations_from(survey.towns[0], survey, Farmer {}, span)
  tally_during(reached, Period.between(date.day_number(), span.last)).trips()
}
