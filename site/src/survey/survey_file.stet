// The whole survey as one file, which gives the same figures in another browser. Its older formats
// are in formats.stet.
import json { Json }
import unicode

import ../rules/trip { Farmer }
import ./formats
import ./survey { Survey, kilogram, road_key }

pub data SurveyFile { survey: Survey, home: Text, farmer: Farmer }
pub SurveyFile is Json { is_saved = true }

pub data Damage { reason: Text }

pub fn write(take file: SurveyFile) -> Text {
  // The page's first version could keep a road to a town that had gone, which `read` would refuse.
  names = file.survey.towns.map(town => town.name)
  file.survey.roads.retain((ends, _) => is_road_between(ends, names))
  json.encode(file)
}

// Whether a file was meant for a survey, even if it has been damaged or renamed.
pub fn could_be(file_name: Str, text: Str) -> Bool {
  file_name.ends_with(".json") or text.trim().starts_with("\{")
}

pub fn read(text: Str) -> SurveyFile fails Damage {
  read_whole(text) catch json.Error(error) {
    if error.cause == :not_json { fail Damage { reason: "It’s cut short or garbled." } }
    fail Damage { reason: error.public_message() }
  }
}

fn read_whole(text: Str) -> SurveyFile {
  file = json.decode_strict<SurveyFile>(text)

  // A field that's missing would otherwise take its default, as if the analyst had entered that.
  if not formats.has_every_field(text, file) { fail Damage { reason: "A part of it is missing." } }

  if flaw_in(file.survey) is some(reason) { fail Damage { reason } }
  file
}

// The types hold each figure to its limits. These are the rules that editing keeps between parts.
fn flaw_in(survey: Survey) -> Text? {
  towns = survey.towns.map(town => town.name)
  measures = survey.measures.map(measure => measure.name) + [kilogram]
  if not are_distinct_names(towns) { return "A town has no name, or is there twice." }
  if not are_distinct_names(measures) { return "A measure has no name, or is there twice." }
  if not survey.roads.all((ends, _) => is_road_between(ends, towns)) {
    return "A road’s ends don’t match its towns."
  }

  for town in survey.towns {
    if not town.entries.all((_, entry) => measures.has(entry.measure)) {
      return "A quote for {town.name} is in a measure that isn’t listed."
    }
  }

  none
}

fn are_distinct_names(names: [Text]) -> Bool {
  keys = Set.of(names.map(name => unicode.name_key(name)))
  keys.size == names.size and not keys.has("")
}

fn is_road_between(ends: (Text, Text), towns: [Text]) -> Bool {
  towns.has(ends.0) and towns.has(ends.1) and ends == road_key(ends.0, ends.1)
}
