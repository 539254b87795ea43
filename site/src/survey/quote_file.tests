import json
import time

import ../rules/calendar { MarketDays }
import ../rules/money { Price }
import ../rules/trip { Farmer }
import ./sheet { Skipped }
import ./survey { Town }
import ./survey_file { SurveyFile }
import ./written { Mistake }

test "columns are found by name, in any order and among others" {
  contents = read("Measure;Notes; TOWN ;Date;Price\r\ntin;wet;Kisii;2026-06-02;1,080.5\r\n;;;;\r\n")
  [report] = contents.found else panic("there's one")
  expect "{report.date} {report.town} {report.price} {report.measure}"
    == "2026-06-02 Kisii 1080.50 tin"
  expect contents.skipped.is_empty()
}

test "the cells may be separated by commas, semicolons, tabs or bars" {
  text =
    "\"date\",town,price,measure\n2026-06-02,Kisii,42,kg".replace(",", each(",", ";", "\t", "|"))
  expect read(text).found.size == 1
}

test "a row that could be misread is skipped, with its number" {
  (row, mistake) = each(
    ("2026-06-02,Kisii,3,500,bag", Mistake.cell_count),
    ("2026-06-02,Kisii,\"42,50\",kg", Mistake.price),
    ("2026-06-02,Kisii,3.500,bag", Mistake.price),
    ("2026-06-02,Kisii,3e00,bag", Mistake.price),
    ("2026-06-02,Kisii,0,kg", Mistake.price),
    ("2026-06-02,Kisii,42.505,kg", Mistake.price),
    ("2/6/2026,Kisii,42,kg", Mistake.date),
    ("2026-02-30,Kisii,42,kg", Mistake.date),
    ("2206-06-02,Kisii,42,kg", Mistake.date),
    ("2026-06-02, ,42,kg", Mistake.town),
    ("2026-06-02,Kisii,42,", Mistake.measure),
  )
  expect read("date,town,price,measure\n\n{row}")
    == Contents { skipped: [Skipped { row: 3, mistake }] }
}

test "what's inside a quoted cell doesn't hide the header" {
  cell = each("\"a\t\n\t\n\ta\"", "\"Seen:\nwet; weevils\nlate; rain\nfew; dear\"")
  expect read("date,town,price,measure\n2026-06-02,Kisii,42,{cell}").found.size == 1
  expect read("date,town,price,measure,notes\n2026-06-02,Kisii,42,kg,{cell}").found.size == 1
}

test "a file that isn't quotes is refused" {
  expect read("") fails Refusal.no_header(_)
  expect read("date,town,price\n") fails Refusal.no_header(_)
  expect read("date,town,price,measure\n\"2026") fails Refusal.not_csv
}

test "a file with two of a column that's read is refused, but other columns may repeat" {
  name = each("date", "town", "price", "measure")
  again = each("{name}", " {name.upper_ascii()} ")
  header = each("date,town,price,measure,{again}", "{again},date,town,price,measure")
  separator = each(",", ";")
  expect read(header.replace(",", separator)) fails Refusal.repeated_column(name)
  expect read("date,town,price,measure,note,note,,\n2026-06-02,Kisii,42,kg,a,b,,").found.size == 1
}

test "a town's second quote for a day is counted as a repeat" {
  contents = read("date,town,price,measure\n2026-06-02,Kisii,42,kg\n2026-06-02,KISII,43,kg")
  expect count_repeats(Survey {}, contents.found) == 1
}

test "what's written reads back the same" (quotes: List<(u8, u8, Price, u8)>) {
  towns = ["Murang’a", "Gate \"B\", Nakuru", "=1+1"]
  measures = ["tin", "kg", "gorogoro", "bag, 50", "-"]
  var survey = Survey {}, again = Survey {}
  editing.add_reports(edit survey, quotes.map(((town, day, price, measure)) => Report {
    date: time.Date.from_day_number(20_000 + Int(day)),
    town: towns[town % 3],
    price,
    measure: measures[measure % 5],
  }))

  editing.add_reports(edit again, read(write(survey)).found)
  expect again.towns.map(it => (it.name, it.entries))
    == survey.towns.map(it => (it.name, it.entries))
}

type Piece = Int where 0 <= it <= 15

fn odd_name(pieces: [Piece]) -> Text {
  parts = [
    "a",
    "É",
    "ß",
    "1",
    " ",
    "\u{a0}",
    "\u{feff}",
    "\t",
    "\n",
    ",",
    ";",
    "\"",
    "'",
    "=",
    "-",
    "\\",
  ]
  pieces.map(piece => parts[piece]).join("")
}

test "any names that are taken come back the same from storage and from a file" (
  names: List<(List<Piece>, List<Piece>)>,
) {
  var survey = Survey {}, again = Survey {}
  for (town, measure) in names {
    report = read_report("2026-06-02", odd_name(town), "42", odd_name(measure)) catch _ { continue }
    editing.add_reports(edit survey, [report])
  }

  expect json.try_decode<Survey>(json.encode(survey)) == survey
  file = SurveyFile { survey, home: "", farmer: Farmer {} }
  expect survey_file.read(survey_file.write(file)) == file
  editing.add_reports(edit again, read(write(survey)).found)
  expect again.towns == survey.towns
}

table Mark | text: Str {
  straight | "'"
  closing  | "’"
  opening  | "‘"
  left_out | ""
}

data Spelling { first: Mark, second: Mark, is_shouted: Bool }

fn Spelling.text(self) -> Text {
  name = "Ng{@first.text}ong{@second.text}a"
  if @is_shouted { name.upper_ascii() } else { name }
}

fn Spelling.is_same_town(self, other: Spelling) -> Bool {
  (@first == :left_out) == (other.first == :left_out)
    and (@second == :left_out) == (other.second == :left_out)
}

fn Spelling.has_same_marks(self, other: Spelling) -> Bool {
  @first == other.first and @second == other.second
}

type DayInJune = Int where 1 <= it <= 3

test "a quote goes to the town with its spelling, or else the first that differs by apostrophes" (
  saved_before: List<Spelling>,
  files: List<List<(Spelling, DayInJune, Price)>>,
) {
  // The model's towns are spellings, and its quotes are under a town's place and a day.
  var towns = List<Spelling>(), quotes = Map<(Int, Int), Price>(), survey = Survey {}
  for spelling in saved_before {
    if towns.any(it => it.has_same_marks(spelling)) { continue }
    towns.push(spelling)
    survey.towns.push(Town(spelling.text(), :set(MarketDays { weekdays: [0] })))
  }

  for rows in files {
    var text = "date,town,price,measure", replaces = List<Bool>(), filled = Set<(Int, Int)>()
    quotes_before = copy quotes
    for (spelling, day, price) in rows {
      text.add("\n2026-06-0{day},{spelling.text()},{price},kg")
      if not towns.any(it => it.is_same_town(spelling)) { towns.push(spelling) }
      place = towns.find_where(it => it.has_same_marks(spelling))
        else towns.find_where(it => it.is_same_town(spelling))
        else panic("it was added")
      replaces.push(quotes_before.has((place, day)))
      filled.add((place, day))
      quotes[(place, day)] = price
    }

    reports = read(text).found
    expect reports.map(it => survey.has_quote(it.town, it.date)) == replaces
    expect count_repeats(survey, reports) == rows.size - filled.size
    editing.add_reports(edit survey, reports)
    expect survey.towns.map(town => town.name) == towns.map(it => it.text())
    expect survey.towns.sum(town => town.entries.size) == quotes.size
    for place, town in survey.towns {
      for date, entry in town.entries { expect quotes.get((place, date.day)) == entry.price }
    }
  }
}
