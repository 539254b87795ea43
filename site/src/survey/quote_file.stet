// Quotes as a CSV file, with the columns date, town, price and measure.
import csv

import ./editing { Report }
import ./sheet { Contents, Refusal }
import ./survey { Survey, town_key }
import ./written { read_report }

const column_names: List<Text> = ["date", "town", "price", "measure"]

// A quote may name a new town, so this doesn't need the survey.
pub fn read(text: Str) -> Contents<Report> fails Refusal {
  sheet.read(text, column_names, cells => read_report(cells[0], cells[1], cells[2], cells[3]))
}

// How many of the reports would give way to a later one, if they were added to the survey. That
// depends on the survey, which may keep two spellings of a name apart.
pub fn count_repeats(survey: Survey, reports: [Report]) -> Int {
  names = Set.of(reports.map(report => report.town))
  towns = Map.of(names.keys(), name => (name, (survey.town_meant_by(name), town_key(name))))
  reports.size - Set.of(reports.map(report => (towns[report.town], report.date))).size
}

pub fn write(survey: Survey) -> Text {
  var writer = csv.Writer.for_people(',')
  writer.write_row(column_names)
  for town in survey.towns {
    for (date, entry) in town.entries.map((date, entry) => (date, entry)).sorted_by(it => it.0) {
      writer.write_row(["{date}", town.name, "{entry.price}", entry.measure])
    }
  }

  // Without the byte order mark, Excel garbles a name such as Murang’a.
  "\u{feff}{writer.take_text()}"
}
