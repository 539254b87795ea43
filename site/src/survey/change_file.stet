// Changes to roads as a CSV file, with the columns date, from, to, days, hauling and fare.
import ./editing { RoadChange }
import ./sheet { Contents, Refusal }
import ./survey { Survey }
import ./written { WrittenChange, read_change, read_name }

const column_names: List<Text> = ["date", "from", "to", "days", "hauling", "fare"]

// A change has to be between two towns that are already in the survey.
pub fn read(text: Str, survey: Survey) -> Contents<RoadChange> fails Refusal {
  var towns = Map<Text, Text>()
  sheet.read(text, column_names, cells => read_row(cells, survey, edit towns))
}

// Matching a name is slow, so `towns` keeps those that have been matched.
fn read_row(cells: [Text], survey: Survey, edit towns: Map<Text, Text>) -> RoadChange {
  (from, to) = (read_name(cells[1]) else "", read_name(cells[2]) else "")
  for name in [from, to] {
    if not towns.has(name) and survey.town_meant_by(name) is some(place) {
      towns[name] = survey.towns[place].name
    }
  }

  (date, days, hauling, fare) = (cells[0], cells[3], cells[4], cells[5])
  read_change(WrittenChange { date, from, to, days, hauling, fare }, towns)
}

// How many of the changes would give way to a later one for their road and date.
pub fn count_repeats(changes: [RoadChange]) -> Int {
  changes.size - Set.of(changes.map(it => (it.ends, it.date))).size
}
