// How the page reads a CSV file, whatever its rows hold. The columns are found by name, and a row
// with a mistake is skipped.
import csv
import unicode

import ./written { Mistake }

const separators: List<csv.Separator> = [',', ';', '\t', '|']

// Why no row of a file can be used. Either of a repeated column could be the one that was meant.
pub type Refusal = not_csv | no_header(wanted: List<Text>) | repeated_column(Text)

pub fn Refusal.message(self) -> Text {
  match self {
    :not_csv => "That isn’t a CSV file, or it has a quotation mark out of place."
    :no_header(names) => {
      last = names.size - 1
      "The first row has to name the columns {names[..last].join(", ")} and {names[last]}."
    }
    :repeated_column(name) =>
      "That file has more than one {name} column. Rename or remove all but one."
  }
}

pub data Skipped { key row: Int, mistake: Mistake }

pub data Contents<T> { found: List<T> = [], skipped: List<Skipped> = [] }

// `read_row` is given each row's cells, in the order of `column_names`.
pub fn read<T: Owned>(
  text: Str,
  column_names: [Text],
  read_row: fn([Text]) -> T fails Mistake,
) -> Contents<T> fails Refusal {
  rows = read_rows(text, column_names) catch csv.ParseError(_) { fail Refusal.not_csv }
  var contents = Contents<T> {}
  for row in rows {
    item = {
      read_row(row.cells else fail Mistake.cell_count)
    } catch mistake {
      contents.skipped.push(Skipped { row: row.number, mistake })
      continue
    }

    contents.found.push(item)
  }

  contents
}

// A row with a cell too many or too few has none, since an unquoted 3,500 would otherwise be read
// as 3.
data Row { number: Int, cells: List<Text>? }

// Blank rows are left out.
fn read_rows(text: Str, column_names: [Text]) -> List<Row> fails Refusal | csv.ParseError {
  var reader = csv.reader(text, separator_in(text, column_names))
  if not reader.next() { fail Refusal.no_header(column_names) }
  header = reader.row.map(name => unicode.name_key(name))
  places = column_names.filter_map(name => header.find(name))
  if places.size < column_names.size { fail Refusal.no_header(column_names) }
  for name in column_names {
    if header.count(it => it == name) > 1 { fail Refusal.repeated_column(name) }
  }

  var rows = List<Row>()
  while reader.next() {
    if reader.row.all(cell => cell.is_blank()) { continue }
    cells = if reader.row.size == header.size {
      some(places.map(at => reader.row[at]))
    } else {
      none
    }

    rows.push(Row { number: reader.row_number, cells })
  }

  rows
}

// The header decides, since a guess can be misled by the lines inside a quoted cell. Without a
// header, the guess only picks the reason for refusing the file.
fn separator_in(text: Str, column_names: [Text]) -> csv.Separator {
  separators.first_where(it => has_header(text, it, column_names)) else csv.guess_separator(text)
}

fn has_header(text: Str, separator: csv.Separator, column_names: [Text]) -> Bool {
  var reader = csv.reader(text, separator)
  has_row = reader.next() catch csv.ParseError(_) { false }
  has_row and column_names.all(name => reader.row.any(cell => unicode.name_key(cell) == name))
}
