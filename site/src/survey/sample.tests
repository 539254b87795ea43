import json

import ../rules/calendar { Period }
import ../rules/trip { Farmer }
import ../rules/tally { Verdict, verdict_of }
import ./destinations { destinations_from, tally_during }
import ./survey { Change }

test "the sample is complete, and reads back as it was saved" {
  survey = make_survey()
  expect survey.count_unweighed() == 0 and survey.roads.size == 10
  for town in survey.towns {
    expect town.entries.size > 250
    market = survey.market(town)
    expect town.entries.all((date, _) => market.days.has(date.day_number()))
    expect market.quotes.all(quote => 1500 < quote.value(1) < 9000)
  }

  expect json.try_decode<Survey>(json.encode(survey)) == survey
}

test "with hauling up by half from January 2023, 391 of Kitale's 1,174 later trips are left" {
  var survey = make_survey()
  date = time.Date.of(2023, 1, 1) else panic("there's such a day")
  expect trips_since(survey, date) == 1174
  for _, edit road in survey.roads {
    road.changes[date] = Change { haul_per_bag: road.haul_per_bag.map(it => Charge(it * 3 / 2)) }
  }

  expect trips_since(survey, date) == 391
}

test "at 500 a night, 754 of the sample's 1,221 gains are gone" {
  survey = make_survey()
  span = survey.span() else panic("it has quotes")
  [free, paid] = [Farmer {}, Farmer { night_cost: 500 }].map(
    farmer => destinations_from(survey.towns[0], survey, farmer, span)
      .flat_map(to => to.history.readings)
  ) else panic("there are two")

  var gains = 0, gone = 0
  for i, reading in free {
    if verdict_of(reading) != Verdict.gained { continue }
    gains += 1
    if paid[i].actual is some(gain) and gain <= 0 { gone += 1 }
  }

  expect (gains, gone) == (1221, 754)
}

fn trips_since(survey: Survey, date: time.Date) -> Int {
  span = survey.span() else panic("it has quotes")
  reached = destinations_from(survey.towns[0], survey, Farmer {}, span)
  tally_during(reached, Period.between(date.day_number(), span.last)).trips()
}
