// Every format of survey file that the page has written. People keep these files, so all of them
// have to go on opening. A file of any format is decoded as a SurveyFile, which gives each field
// that it lacks a default. The formats are what tell such a file from one that has lost a field.
//
// To add a field to the file:
//
// 1. Give it a default, which is what older files will have.
// 2. Copy the types that hold it to the end of this file, as they were without it.
// 3. Add a row to the top of Format, and have `encode` write the other rows with those types.
// 4. Add a file of the new format to survey_file.tests, beside those of the others.
import json { Json }

import ../rules/calendar { MarketDays }
import ../rules/money { Bags, Charge, Kilos }
import ../rules/trip { Days, Farmer }
import ./survey { Entry, Measure, Road, Survey, SurveyDate, Town }
import ./survey_file { SurveyFile }

// The newest comes first. `new_field` is one that no older format has.
table Format     | new_field: Str {
  // This lacks nothing.
  newest         | "night_cost"
  // This lacks the farmer's `night_cost`.
  before_nights  | "closures"
  // This lacks that, each road's `changes` and `closures`, and each town's `closures`.
  before_changes | "survey"
}

// The file as a format would have it, or none if it holds something that the format lacks.
fn Format.encode(self, file: SurveyFile) -> Text? {
  SurveyFile { survey, home, farmer } = file
  match self {
    :newest => json.encode(file)
    :before_nights => json.encode(OlderFile { survey, home, farmer: try without_nights(farmer) })
    :before_changes => json.encode(OlderFile {
      survey: try without_changes(survey),
      home,
      farmer: try without_nights(farmer),
    })
  }
}

// Whether the text that `file` was decoded from is just what some format would have, apart from its
// layout and the order of its fields.
pub fn has_every_field(text: Str, file: SurveyFile) -> Bool {
  var normalized: Text? = none

  // A large survey is slow to encode, so the likeliest format is tried first.
  likeliest = Format.all.first_where(it => text.contains(it.new_field))
  for format in Format.all.sorted_by(it => it != likeliest) {
    whole = format.encode(file) else continue
    if text == whole { return true }
    if normalized is none { normalized = json.normalize(text) }
    if normalized == json.normalize(whole) { return true }
  }

  false
}

data OlderFile<S, F> { survey: S, home: Text, farmer: F }

OlderFile<S: Json, F: Json> is Json

data FarmerBeforeNights is Json { bags: Bags, news_delay: Days, shelf_life: Days }

fn without_nights(farmer: Farmer) -> FarmerBeforeNights? {
  Farmer { bags, news_delay, shelf_life, night_cost } = farmer
  if night_cost == 0 { FarmerBeforeNights { bags, news_delay, shelf_life } } else { none }
}

data SurveyBeforeChanges is Json {
  towns: List<TownBeforeChanges>,
  measures: List<Measure>,
  roads: Map<(Text, Text), RoadBeforeChanges>,
  has_invented_quotes: Bool,
}

data TownBeforeChanges is Json {
  name: Text,
  market_days: MarketDays,
  has_guessed_days: Bool,
  cess_per_bag: Charge,
  local_weights: Map<Text, Kilos>,
  entries: Map<SurveyDate, Entry>,
}

data RoadBeforeChanges is Json { travel_days: Days?, haul_per_bag: Charge?, fare: Charge? }

fn without_changes(survey: Survey) -> SurveyBeforeChanges? {
  var older = SurveyBeforeChanges {
    towns: [],
    measures: survey.measures,
    roads: Map(),
    has_invented_quotes: survey.has_invented_quotes,
  }

  for ends, Road { travel_days, haul_per_bag, fare, changes, closures } in survey.roads {
    if not changes.is_empty() or not closures.is_empty() { return none }
    older.roads[ends] = RoadBeforeChanges { travel_days, haul_per_bag, fare }
  }

  for town in survey.towns {
    if not town.closures.is_empty() { return none }
    (market_days, has_guessed_days) = match town.schedule() {
      :set(days) => (days, false)
      :guessed(stand_in) => (stand_in, true)
    }

    older.towns.push(TownBeforeChanges {
      name: town.name,
      market_days,
      has_guessed_days,
      cess_per_bag: town.cess_per_bag,
      local_weights: town.local_weights,
      entries: town.entries,
    })
  }

  older
}
