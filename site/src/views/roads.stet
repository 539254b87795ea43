// The travel time and the hauling costs from home to each other town.
import fields
import extra/data_table

import ../state/saved
import ../state/study
import ../survey/editing
import ../survey/survey { Road }
import ./farmer_bar { HomeSelect }

data Row is fields.Fields { town: Text }

const columns = [
  data_table.column("town", "To", sortable: false),
  data_table.column("days", "Days on the road", has_data: false),
  data_table.column("haul", "Hauling, KSh per 90 kg", width: 165, has_data: false),
  data_table.column("fare", "Fare, KSh a trip", has_data: false),
]

pub view Roads(home: Str) {
  live rows = study.other_towns.map(town => Row { town })
  live table = data_table.table(@rows, row => row.town, columns, is_paged: false)

  <section class="panel roads">
    <header><h2>"Roads from home"</h2><HomeSelect aria-label="Home market"/></header>
    <p class="note">
      "A road is the same both ways, and is used once all three figures are filled in. The fare is "
      "whatever the trip costs regardless of the load. Each figure holds until it’s changed below."
    </p>
    <data_table.Table key={home} table={@table} label="Roads" empty="There’s no other town yet.">
      view cell(row, field) { <Cell home={home} town={row.town} field={field}/> }
    </data_table.Table>
  </section>
}

view Cell(home: Str, town: Str, field: Str) {
  live road = saved.survey.road(home, town)

  match field {
    "days" => <input
      inputmode="numeric"
      aria-label="Days to {town}"
      placeholder="Needed"
      value={@road.travel_days}
      on.change={edit_road(home, town, it => it.travel_days = value)}
    />
    "haul" => <input
      inputmode="numeric"
      aria-label="Hauling to {town}"
      placeholder="Needed"
      value={@road.haul_per_bag}
      on.change={edit_road(home, town, it => it.haul_per_bag = value)}
    />
    "fare" => <input
      inputmode="numeric"
      aria-label="Fare to {town}"
      placeholder="Needed"
      value={@road.fare}
      on.change={edit_road(home, town, it => it.fare = value)}
    />
    else => <b>{town}</b>
  }
}

fn edit_road(home: Str, town: Str, make_edit: pure fn(edit Road)) {
  saved.edit_survey(it => {
    var road = it.road(home, town)
    make_edit(edit road)
    editing.set_road(edit it, home, town, road)
  })
}
