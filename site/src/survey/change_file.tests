import ../june { june_survey }
import ./quote_file

fn figures_in(days: Str, hauling: Str, fare: Str) -> Change {
  written = Written { date: "2026-06-14", from: "Narok", to: "Bomet", days, hauling, fare }
  read_change(written, Map.of(["Bomet", "Narok"], name => (name, name))).change
}

test "a figure is read up to its limits, and nothing isn't a blank" {
  expect figures_in("90", "1,000,000", " 1200 ")
    == Change { travel_days: 90, haul_per_bag: 1_000_000, fare: 1200 }
  expect figures_in("0", "", " ") == Change { travel_days: 0 }
  expect figures_in("", "0", "") == Change { haul_per_bag: 0 }
  expect figures_in("", "", "0") == Change { fare: 0 }
  expect figures_in("", " ", "") fails Mistake.no_figure
}

test "a figure that could be misread is refused, and isn't taken for a blank" {
  bad = each(
    "-1",
    "2.5",
    "1.000",
    "4,50",
    "0,500",
    ",",
    "1e1",
    "1 0",
    "lots",
    "1000001",
    "9".repeat(20),
  )
  expect figures_in(bad, "1", "1") fails Mistake.days
  expect figures_in("1", bad, "1") fails Mistake.hauling
  expect figures_in("1", "1", bad) fails Mistake.fare
  expect figures_in("91", "", "") fails Mistake.days
}

const header = "date,from,to,days,hauling,fare"

test "columns are found by name, and towns however they're typed" {
  var survey = june_survey()
  editing.add_reports(edit survey, [quote_file.read_report("2026-06-02", "Murang'a", "40", "kg")])
  text =
    "Fare;To;notes;FROM;hauling;days;date\r\n3; BOMET ;wet;murang’a;2;1;2099-12-31\r\n;;;;;;\r\n"
  contents = read(text, survey)
  [found] = contents.changes else panic("there's one")
  expect found.ends == ("Bomet", "Murang'a") and "{found.date}" == "2099-12-31"
  expect found.change == Change { travel_days: 1, haul_per_bag: 2, fare: 3 }
  expect contents.skipped.is_empty()
}

test "a row that can't be used is left out, with its number and its reason" {
  (row, mistake) = each(
    ("2026-06-12,Bomet,Voi,1,1,1", Mistake.unknown_town("Voi")),
    ("2026-06-12,Voi,Bomet,1,1,1", Mistake.unknown_town("Voi")),
    ("2026-06-12,Bomet, ,1,1,1", Mistake.no_town),
    ("2026-06-12,Bomet,bomet ,1,1,1", Mistake.same_town),
    ("12/6/2026,Bomet,Narok,1,1,1", Mistake.date),
    ("2100-01-01,Bomet,Narok,1,1,1", Mistake.date),
    ("2026-06-12,Bomet,Narok,91,1,1", Mistake.days),
    ("2026-06-12,Bomet,Narok,1,-1,1", Mistake.hauling),
    ("2026-06-12,Bomet,Narok,1,1,1.5", Mistake.fare),
    ("2026-06-12,Bomet,Narok,1,1,1,200", Mistake.cell_count),
    ("2026-06-12,Bomet,Narok,,,", Mistake.no_figure),
  )
  expect read("{header}\n\n{row}", june_survey()) == Contents { skipped: [(3, mistake)] }
}

test "a file that isn't changes is refused" {
  expect read(
    each("", "date,from,to,days,hauling", "date,town,price,measure"),
    Survey {},
  ) fails Mistake.no_header
  expect read("{header}\n\"2026", Survey {}) fails Mistake.not_csv
  expect read("{header},Fare", Survey {}) fails RepeatedColumn { name: "fare" }
}
