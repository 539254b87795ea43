// Quotes as a CSV file, with the columns date, town, price and measure.
import csv
import time
import unicode

import ../rules/money { Hundredths, Price }
import ./editing { Report }
import ./survey { QuoteDate, Survey }

const column_names: List<Text> = ["date", "town", "price", "measure"]
const separators: List<csv.Separator> = [',', ';', '\t', '|']

pub table Mistake | message: Str {
  no_header       | "The first row has to name the columns date, town, price and measure."
  not_csv         | "That isn’t a CSV file, or it has a quotation mark out of place."
  cell_count      | "It doesn’t have one cell for each column."
  date            | "The date has to be from 1970 to 2099, and written like 2026-06-30."
  town            | "The town is missing."
  price           | "The price has to be from 0.01 to 1,000,000, and written like 3500 or 42.50."
  measure         | "The measure is missing."
}

// The header has this column twice, and either could be the one that was meant.
pub data RepeatedColumn { name: Text }

pub fn RepeatedColumn.message(self) -> Text {
  "That file has more than one {@name} column. Rename or remove all but one."
}

// `repeats` counts the reports that have the town and the date of an earlier one.
pub data Contents {
  reports: List<Report> = [],
  skipped: List<(Int, Mistake)> = [],
  repeats: Int = 0,
}

pub fn read(text: Str) -> Contents fails Mistake | RepeatedColumn {
  read_rows(text) catch csv.ParseError(_) { fail Mistake.not_csv }
}

fn read_rows(text: Str) -> Contents {
  var reader = csv.reader(text, separator_in(text))
  if not reader.next() { fail Mistake.no_header }
  header = reader.row.map(name => unicode.name_key(name))
  places = column_names.map(name => header.find(name) else fail Mistake.no_header)
  for name in column_names {
    if header.count(it => it == name) > 1 { fail RepeatedColumn { name } }
  }

  var contents = Contents {}
  while reader.next() {
    if reader.row.all(cell => cell.is_blank()) { continue }
    report = read_row(reader.row, places, header.size) catch mistake {
      contents.skipped.push((reader.row_number, mistake))
      continue
    }

    contents.reports.push(report)
  }

  contents.repeats = editing.count_repeats(Survey {}, contents.reports)
  contents
}

// The header decides, since a guess can be misled by the lines inside a quoted cell. Without a
// header, the guess only picks the reason for refusing the file.
fn separator_in(text: Str) -> csv.Separator {
  separators.first_where(it => has_header(text, it)) else csv.guess_separator(text)
}

fn has_header(text: Str, separator: csv.Separator) -> Bool {
  var reader = csv.reader(text, separator)
  has_row = reader.next() catch csv.ParseError(_) { false }
  has_row and column_names.all(name => reader.row.any(cell => unicode.name_key(cell) == name))
}

// A row with a cell too many is refused, since an unquoted 3,500 would otherwise be read as 3.
fn read_row(row: [Text], places: [Int], width: Int) -> Report {
  if row.size != width { fail Mistake.cell_count }
  read_report(row[places[0]], row[places[1]], row[places[2]], row[places[3]])
}

pub fn read_report(date: Str, town: Str, price: Str, measure: Str) -> Report fails Mistake {
  Report {
    date: read_date(date.trim()) else fail Mistake.date,
    town: read_name(town) else fail Mistake.town,
    price: read_price(price.trim()) else fail Mistake.price,
    measure: read_name(measure) else fail Mistake.measure,
  }
}

// Only this form is read, since 3/4/2026 is two different days in Nairobi and New York.
fn read_date(text: Str) -> QuoteDate? { QuoteDate.of(try time.Date.parse(text)) }

// A price that could mean something else is refused.
fn read_price(text: Str) -> Price? {
  plain = text.replace(",", "")
  price = try Price.of(try Hundredths.read(plain))

  // A comma may only separate thousands, so that 42,50 isn't read as 4,250, nor 0,500 as 500.
  if text != plain and (text != plain.with_commas() or price < 1000) { return none }

  // Some write 3.500 for 3,500.
  if 1 <= price < 1000 and text.cut('.').1?.size == 3 { return none }

  // An exponent is a slip of the keys, as in 3e00, or a figure that a spreadsheet has rounded.
  if text.has('e') or text.has('E') { return none }
  price
}

fn read_name(text: Str) -> Text? {
  name: Text = unicode.trim(csv.unescape_formula(text))
  if name.is_empty() { none } else { name }
}

pub fn write(survey: Survey) -> Text {
  var writer = csv.Writer.for_people(',')
  writer.write_row(column_names)
  for town in survey.towns {
    for (date, entry) in town.entries.map((date, entry) => (date, entry)).sorted_by(it => it.0) {
      writer.write_row(["{date}", town.name, "{entry.price}", entry.measure])
    }
  }

  // Without the byte order mark, Excel garbles a name such as Murang’a.
  "\u{feff}{writer.take_text()}"
}
