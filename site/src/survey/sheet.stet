// What the page's CSV files have in common: columns that are found by name, and how cells are read.
import csv
import time
import unicode

import ./survey { SurveyDate }

const separators: List<csv.Separator> = [',', ';', '\t', '|']

// The header has this column twice, and either could be the one that was meant.
pub data RepeatedColumn { name: Text }

pub fn RepeatedColumn.message(self) -> Text {
  "That file has more than one {@name} column. Rename or remove all but one."
}

// `cells` are in the order that their columns were asked for. A row with a cell too many or too few
// has none, since an unquoted 3,500 would otherwise be read as 3.
pub data Row { number: Int, cells: List<Text>? }

// The rows that aren't blank, or none if the first row doesn't name all of the columns.
pub fn read_rows(text: Str, column_names: [Text]) -> List<Row>?
    fails RepeatedColumn | csv.ParseError {
  var reader = csv.reader(text, separator_in(text, column_names))
  if not reader.next() { return none }
  header = reader.row.map(name => unicode.name_key(name))
  places = column_names.filter_map(name => header.find(name))
  if places.size < column_names.size { return none }
  for name in column_names {
    if header.count(it => it == name) > 1 { fail RepeatedColumn { name } }
  }

  var rows = List<Row>()
  while reader.next() {
    if reader.row.all(cell => cell.is_blank()) { continue }
    cells = if reader.row.size == header.size {
      some(places.map(at => reader.row[at]))
    } else {
      none
    }

    rows.push(Row { number: reader.row_number, cells })
  }

  rows
}

// The header decides, since a guess can be misled by the lines inside a quoted cell. Without a
// header, the guess only picks the reason for refusing the file.
fn separator_in(text: Str, column_names: [Text]) -> csv.Separator {
  separators.first_where(it => has_header(text, it, column_names)) else csv.guess_separator(text)
}

fn has_header(text: Str, separator: csv.Separator, column_names: [Text]) -> Bool {
  var reader = csv.reader(text, separator)
  has_row = reader.next() catch csv.ParseError(_) { false }
  has_row and column_names.all(name => reader.row.any(cell => unicode.name_key(cell) == name))
}

// Only this form is read, since 3/4/2026 is two different days in Nairobi and New York.
pub fn read_date(text: Str) -> SurveyDate? { SurveyDate.of(try time.Date.parse(text.trim())) }

// A comma may only separate thousands, so 4,50 isn't read as 450.
pub fn read_whole_number(written: Str) -> Int? {
  text = written.trim()
  number = try text.replace(",", "").parse_digits(10)
  if text.has(',') and text != number.with_commas() { none } else { number }
}

pub fn read_name(text: Str) -> Text? {
  name: Text = unicode.trim(csv.unescape_formula(text))
  if name.is_empty() { none } else { name }
}
