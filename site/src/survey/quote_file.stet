// Quotes as a CSV file, with the columns date, town, price and measure.
import csv

import ../rules/money { Hundredths, Price }
import ./editing { Report }
import ./sheet { RepeatedColumn, Row, read_date, read_name }
import ./survey { Survey }

const column_names: List<Text> = ["date", "town", "price", "measure"]

pub table Mistake | message: Str {
  no_header       | "The first row has to name the columns date, town, price and measure."
  not_csv         | "That isn’t a CSV file, or it has a quotation mark out of place."
  cell_count      | "It doesn’t have one cell for each column."
  date            | "The date has to be from 1970 to 2099, and written like 2026-06-30."
  town            | "The town is missing."
  price           | "The price has to be from 0.01 to 1,000,000, and written like 3500 or 42.50."
  measure         | "The measure is missing."
}

// `repeats` counts the reports that have the town and the date of an earlier one.
pub data Contents {
  reports: List<Report> = [],
  skipped: List<(Int, Mistake)> = [],
  repeats: Int = 0,
}

pub fn read(text: Str) -> Contents fails Mistake | RepeatedColumn {
  rows = sheet.read_rows(text, column_names) catch csv.ParseError(_) { fail Mistake.not_csv }
  var contents = Contents {}
  for row in rows else fail Mistake.no_header {
    report = read_row(row) catch mistake {
      contents.skipped.push((row.number, mistake))
      continue
    }

    contents.reports.push(report)
  }

  contents.repeats = editing.count_repeats(Survey {}, contents.reports)
  contents
}

fn read_row(row: Row) -> Report {
  cells = row.cells else fail Mistake.cell_count
  read_report(cells[0], cells[1], cells[2], cells[3])
}

pub fn read_report(date: Str, town: Str, price: Str, measure: Str) -> Report fails Mistake {
  Report {
    date: read_date(date) else fail Mistake.date,
    town: read_name(town) else fail Mistake.town,
    price: read_price(price.trim()) else fail Mistake.price,
    measure: read_name(measure) else fail Mistake.measure,
  }
}

// A price that could mean something else is refused.
fn read_price(text: Str) -> Price? {
  plain = text.replace(",", "")
  price = try Price.of(try Hundredths.read(plain))

  // A comma may only separate thousands, so that 42,50 isn't read as 4,250, nor 0,500 as 500.
  if text != plain and (text != plain.with_commas() or price < 1000) { return none }

  // Some write 3.500 for 3,500.
  if 1 <= price < 1000 and text.cut('.').1?.size == 3 { return none }

  // An exponent is a slip of the keys, as in 3e00, or a figure that a spreadsheet has rounded.
  if text.has('e') or text.has('E') { return none }
  price
}

pub fn write(survey: Survey) -> Text {
  var writer = csv.Writer.for_people(',')
  writer.write_row(column_names)
  for town in survey.towns {
    for (date, entry) in town.entries.map((date, entry) => (date, entry)).sorted_by(it => it.0) {
      writer.write_row(["{date}", town.name, "{entry.price}", entry.measure])
    }
  }

  // Without the byte order mark, Excel garbles a name such as Murang’a.
  "\u{feff}{writer.take_text()}"
}
