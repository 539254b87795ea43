test "columns are found by name, in any order and among others" {
  contents = read("Measure;Notes; TOWN ;Date;Price\r\ntin;wet;Kisii;2026-06-02;1,080.5\r\n;;;;\r\n")
  [report] = contents.reports else panic("there's one")
  expect "{report.date} {report.town} {report.price} {report.measure}"
    == "2026-06-02 Kisii 1080.50 tin"
  expect contents.skipped.is_empty()
}

test "a row that could be misread is skipped, with its number" {
  (row, mistake) = each(
    ("2026-06-02,Kisii,3,500,bag", Mistake.cell_count),
    ("2026-06-02,Kisii,\"42,50\",kg", Mistake.price),
    ("2026-06-02,Kisii,0,kg", Mistake.price),
    ("2026-06-02,Kisii,42.505,kg", Mistake.price),
    ("2/6/2026,Kisii,42,kg", Mistake.date),
    ("2026-02-30,Kisii,42,kg", Mistake.date),
    ("2206-06-02,Kisii,42,kg", Mistake.date),
    ("2026-06-02, ,42,kg", Mistake.town),
    ("2026-06-02,Kisii,42,", Mistake.measure),
  )
  expect read("date,town,price,measure\n\n{row}") == Contents { skipped: [(3, mistake)] }
}

test "a file that isn't quotes is refused" {
  expect read("") fails Mistake.no_header
  expect read("date,town,price\n") fails Mistake.no_header
  expect read("date,town,price,measure\n\"2026") fails Mistake.not_csv
}

test "a town's second quote for a day is counted as a repeat" {
  expect read("date,town,price,measure\n2026-06-02,Kisii,42,kg\n2026-06-02,KISII,43,kg").repeats
    == 1
}

test "what's written reads back the same" (quotes: List<(u8, u8, Price)>) {
  towns = ["Murang’a", "Gate \"B\", Nakuru", "=1+1"]
  var survey = Survey {}, again = Survey {}
  editing.add_reports(edit survey, quotes.map(((town, day, price)) => Report {
    date: time.Date.from_day_number(20_000 + Int(day)),
    town: towns[town % 3],
    price,
    measure: "tin",
  }))

  editing.add_reports(edit again, read(write(survey)).reports)
  expect again.towns.map(it => (it.name, it.entries))
    == survey.towns.map(it => (it.name, it.entries))
}
