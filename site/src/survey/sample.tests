import json

test "the sample is complete, and reads back as it was saved" {
  survey = make_survey()
  expect survey.count_unweighed() == 0 and survey.roads.size == 10
  for town in survey.towns {
    expect town.entries.size > 250
    expect town.entries.all((date, _) => town.market_days.has(date.day_number()))
    expect survey.market(town).quotes.all(quote => 1500 < quote.value(1) < 9000)
  }

  expect json.try_decode<Survey>(json.encode(survey)) == survey
}
