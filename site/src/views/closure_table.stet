// The closures of every road and every market.
import fields
import icons { Icon }
import extra/data_table

import ../state/saved
import ../survey/editing { Site }
import ../survey/survey { Closure, Survey, SurveyDate }
import ../words
import ./closure_form { ClosureForm, Kind }

// A market has no `other_end`.
data Row is fields.Fields {
  first: SurveyDate,
  last: SurveyDate,
  what: Text,
  town: Text,
  other_end: Text?,
}

fn rows_for(survey: Survey) -> List<Row> {
  var rows = List<Row>()
  for ends, road in survey.roads {
    for Closure { first, last } in road.closures {
      rows.push(Row {
        first,
        last,
        what: "{words.road(ends)} road",
        town: ends.0,
        other_end: ends.1,
      })
    }
  }

  for town in survey.towns {
    for Closure { first, last } in town.closures {
      rows.push(Row { first, last, what: "{town.name} market", town: town.name, other_end: none })
    }
  }

  rows
}

fn remove(row: Row) {
  site: Site = if row.other_end is some(other) { :road(row.town, other) } else { :market(row.town) }
  closure = Closure { first: row.first, last: row.last }
  saved.edit_survey(it => editing.remove_closure(edit it, site, closure))
}

const columns = [
  data_table.column("what", "Shut"),
  data_table.column("first", "First day"),
  data_table.column("last", "Last day"),
  data_table.actions_column("Remove"),
]

pub view ClosureTable(home: Str) {
  var adding: Kind? = none
  live rows = rows_for(saved.survey)
  live table = data_table.table(
    @rows,
    row => "{row.first} {row.last} {row.town.size} {row.what}",
    columns,
    default_sort: "first",
  )

  <section class="panel closures">
    <header>
      <h2>"Closures"</h2>
      <div class="row">
        <button disabled={saved.survey.towns.size < 2} on.click={@adding = Kind.road}>
          <Icon name={icons.plus}/>"Shut a road"
        </button>
        <button on.click={@adding = Kind.market}><Icon name={icons.plus}/>"Shut a market"</button>
      </div>
    </header>
    <p class="note">
      "Nobody leaves on a shut road, either way, and a farmer who has already left is held up. A load "
      "that finds its market shut sells on the next market day. Closures may overlap."
    </p>
    <data_table.Table table={@table} label="Closures" empty="No road or market has been shut.">
      view cell(row, field) {
        days = Closure { first: row.first, last: row.last }.period()
        match field {
          "first" => "{words.with_year(days.first)}"
          "last" => "{words.with_year(days.last)}"
          "actions" => <button
            class="small icon ghost"
            aria-label="Remove {row.what}, {words.period(days)}"
            on.click={remove(row)}
          >
            <Icon name={icons.trash_2}/>
          </button>
          else => <b>{row.what}</b>
        }
      }
    </data_table.Table>
    if not @rows.is_empty() {
      <data_table.Footer table={@table} label="Pages of closures" style.margin-top="0.6rem"/>
    }
  </section>
  if @adding is some(kind) {
    <ClosureForm kind={kind} home={home} on.close={@adding = none}/>
  }
}
