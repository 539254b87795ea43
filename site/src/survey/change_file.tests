import ../june { june_survey }
import ./sheet { Skipped }
import ./survey { Change }
import ./written { Mistake }

const header = "date,from,to,days,hauling,fare"

test "columns are found by name, and towns however they're typed" {
  var survey = june_survey()
  editing.add_reports(edit survey, [written.read_report("2026-06-02", "Murang'a", "40", "kg")])
  text =
    "Fare;To;notes;FROM;hauling;days;date\r\n3; BOMET ;wet;murang’a;2;1;2099-12-31\r\n;;;;;;\r\n"
  contents = read(text, survey)
  [found] = contents.found else panic("there's one")
  expect found.ends == ("Bomet", "Murang'a") and "{found.date}" == "2099-12-31"
  expect found.change == Change { travel_days: 1, haul_per_bag: 2, fare: 3 }
  expect contents.skipped.is_empty()
}

test "a row that can't be used is left out, with its number and its reason" {
  (row, mistake) = each(
    ("2026-06-12,Bomet,Voi,1,1,1", Mistake.unknown_town("Voi")),
    ("2026-06-12,Voi,Bomet,1,1,1", Mistake.unknown_town("Voi")),
    ("2026-06-12,Bomet, ,1,1,1", Mistake.missing_end),
    ("2026-06-12,Bomet,bomet ,1,1,1", Mistake.same_town),
    ("12/6/2026,Bomet,Narok,1,1,1", Mistake.date),
    ("2100-01-01,Bomet,Narok,1,1,1", Mistake.date),
    ("2026-06-12,Bomet,Narok,91,1,1", Mistake.days),
    ("2026-06-12,Bomet,Narok,1,-1,1", Mistake.hauling),
    ("2026-06-12,Bomet,Narok,1,1,1.5", Mistake.fare),
    ("2026-06-12,Bomet,Narok,1,1,1,200", Mistake.cell_count),
    ("2026-06-12,Bomet,Narok,,,", Mistake.no_figure),
  )
  expect read("{header}\n\n{row}", june_survey())
    == Contents { skipped: [Skipped { row: 3, mistake }] }
}

test "a file that isn't changes is refused" {
  expect read(
    each("", "date,from,to,days,hauling", "date,town,price,measure"),
    Survey {},
  ) fails Refusal.no_header(_)
  expect read("{header}\n\"2026", Survey {}) fails Refusal.not_csv
  expect read("{header},Fare", Survey {}) fails Refusal.repeated_column("fare")
}
