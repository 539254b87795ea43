// Changes to roads as they're written, in the form or in a CSV file.
import csv

import ../rules/money { Charge }
import ../rules/trip { Days }
import ./editing { RoadChange }
import ./sheet { RepeatedColumn, Row, read_date, read_name }
import ./survey { Change, Survey, road_key }

const column_names: List<Text> = ["date", "from", "to", "days", "hauling", "fare"]

pub type Mistake =
  | no_header
  | not_csv
  | cell_count
  | date
  | no_town
  | unknown_town(Text)
  | same_town
  | days
  | hauling
  | fare
  | no_figure

pub fn Mistake.message(self) -> Text {
  match self {
    :no_header => "The first row has to name the columns date, from, to, days, hauling and fare."
    :not_csv => "That isn’t a CSV file, or it has a quotation mark out of place."
    :cell_count => "It doesn’t have one cell for each column."
    :date => "The date has to be from 1970 to 2099, and written like 2026-06-30."
    :no_town => "A town is missing."
    :unknown_town(name) => "{name} isn’t a town in this survey."
    :same_town => "A road needs two different towns."
    :days => "The days have to be a whole number from 0 to 90."
    :hauling => "The hauling has to be from 0 to 1,000,000 whole shillings."
    :fare => "The fare has to be from 0 to 1,000,000 whole shillings."
    :no_figure => "A change needs at least one of days, hauling and fare."
  }
}

pub data Contents { changes: List<RoadChange> = [], skipped: List<(Int, Mistake)> = [] }

// How many of the changes will give way to a later one for their road and date.
pub fn Contents.count_repeats(self) -> Int {
  @changes.size - Set.of(@changes.map(it => (it.ends, it.date))).size
}

pub fn read(text: Str, survey: Survey) -> Contents fails Mistake | RepeatedColumn {
  rows = sheet.read_rows(text, column_names) catch csv.ParseError(_) { fail Mistake.not_csv }
  var contents = Contents {}, towns = Map<Text, Text>()
  for row in rows else fail Mistake.no_header {
    change = read_row(row, survey, edit towns) catch mistake {
      contents.skipped.push((row.number, mistake))
      continue
    }

    contents.changes.push(change)
  }

  contents
}

// Matching a name is slow, so `towns` keeps those that have been matched.
fn read_row(row: Row, survey: Survey, edit towns: Map<Text, Text>) -> RoadChange {
  cells = row.cells else fail Mistake.cell_count
  (from, to) = (read_name(cells[1]) else "", read_name(cells[2]) else "")
  for name in [from, to] {
    if not towns.has(name) and survey.town_meant_by(name) is some(place) {
      towns[name] = survey.towns[place].name
    }
  }

  read_change(
    Written { date: cells[0], from, to, days: cells[3], hauling: cells[4], fare: cells[5] },
    towns,
  )
}

pub data Written {
  date: Text = "",
  from: Text,
  to: Text,
  days: Text = "",
  hauling: Text = "",
  fare: Text = "",
}

// `towns` has the survey's own spelling of each name that stands for one of its towns.
pub fn read_change(written: Written, towns: Map<Text, Text>) -> RoadChange fails Mistake {
  date = read_date(written.date) else fail Mistake.date
  (from, to) = (read_town(written.from, towns), read_town(written.to, towns))
  if from == to { fail Mistake.same_town }
  travel_days = read_figure(written.days, :days, number => Days.of(number))
  haul_per_bag = read_figure(written.hauling, :hauling, number => Charge.of(number))
  fare = read_figure(written.fare, :fare, number => Charge.of(number))
  if travel_days is none and haul_per_bag is none and fare is none { fail Mistake.no_figure }
  RoadChange { ends: road_key(from, to), date, change: Change { travel_days, haul_per_bag, fare } }
}

fn read_town(name: Str, towns: Map<Text, Text>) -> Text {
  if name.is_empty() { fail Mistake.no_town }
  towns.get(name) else fail Mistake.unknown_town(name)
}

// Only a blank means "as before".
fn read_figure<T>(written: Str, mistake: Mistake, within_limits: fn(Int) -> T?) -> T? {
  if written.trim().is_empty() { return none }
  number = sheet.read_whole_number(written) else fail mistake
  some(within_limits(number) else fail mistake)
}
