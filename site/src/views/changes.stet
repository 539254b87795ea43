// The dated changes to every road, whichever town is home.
import fields
import icons { Icon }
import uploads
import extra/data_table

import ../rules/money { Charge }
import ../rules/trip { Days }
import ../state/saved
import ../survey/change_file
import ../survey/editing { RoadChange }
import ../survey/sheet { Contents }
import ../survey/survey { Change, Road, SurveyDate }
import ../words
import ./change_form { ChangeForm }
import ./change_preview { ChangePreview }
import ./importing { OpenedFile, file_opener }

data Row is fields.Fields {
  date: SurveyDate,
  road: Text,
  from: Text,
  to: Text,
  days: Days?,
  hauling: Charge?,
  fare: Charge?,
}

fn rows_for(ends: (Text, Text), road: Road) -> List<Row> {
  road.changes.map((date, change) => Row {
    date,
    road: words.road(ends),
    from: ends.0,
    to: ends.1,
    days: change.travel_days,
    hauling: change.haul_per_bag,
    fare: change.fare,
  })
}

fn Row.as_change(self) -> RoadChange {
  change = Change { travel_days: @days, haul_per_bag: @hauling, fare: @fare }
  RoadChange { ends: (@from, @to), date: @date, change }
}

const columns = [
  data_table.column("date", "Date"),
  data_table.column("road", "Road"),
  data_table.column("days", "Days on the road", sortable: false),
  data_table.column("hauling", "Hauling, KSh per 90 kg", sortable: false),
  data_table.column("fare", "Fare, KSh a trip", sortable: false),
  data_table.actions_column("Correct or remove", width: 96),
]

pub view Changes(home: Str) {
  var is_adding = false
  var mistaken: RoadChange? = none
  var pending: Contents<RoadChange>? = none
  live opener = file_opener(on.open: read_file(value))

  fn read_file(file: OpenedFile) {
    @pending = change_file.read(file.text, saved.survey) catch refusal {
      return @opener.refuse(refusal.message())
    }
  }

  <uploads.DropZone class="panel changes" on.files={@opener.open(value)}>
    <header>
      <h2>"Changes to roads"</h2>
      <div class="row">
        <button disabled={saved.survey.towns.size < 2} on.click={@is_adding = true}>
          <Icon name={icons.plus}/>"Add a change"
        </button>
        <uploads.FileButton accept=".csv,.tsv,.txt" multiple={false} on.files={@opener.open(value)}>
          <Icon name={icons.upload}/>"Open a CSV file"
        </uploads.FileButton>
      </div>
    </header>
    <p class="note">
      "A figure holds both ways, from its date until it’s next changed. A trip uses the figures of the "
      "day it leaves. A file needs the columns date, from, to, days, hauling and fare."
    </p>
    if @opener.problem != "" { <p class="lost" role="alert">{@opener.problem}</p> }
    <ChangeTable on.correct={@mistaken = value}/>
  </uploads.DropZone>
  if @is_adding or @mistaken is not none {
    <ChangeForm
      home={home}
      mistaken={@mistaken}
      on.close={(@is_adding, @mistaken) = (false, none)}
    />
  }
  if @pending is some(contents) {
    <ChangePreview contents={contents} on.close={@pending = none}/>
  }
}

view ChangeTable(on.correct: RoadChange) {
  live rows = saved.survey.roads.map(rows_for).flat_map(rows => rows)
  live table = data_table.table(
    @rows,
    row => "{row.date} {row.from.size} {row.road}",
    columns,
    default_sort: "date",
  )

  <data_table.Table table={@table} label="Changes" empty="No road has changed.">
    view cell(row, field) {
      day = words.with_year(row.date.day_number())
      match field {
        "date" => "{day}"
        "days" => <Figure value={row.days}/>
        "hauling" => <Figure value={row.hauling}/>
        "fare" => <Figure value={row.fare}/>
        "actions" => <div class="actions">
          <button
            class="small icon ghost"
            aria-label="Correct {row.road}, {day}"
            on.click={on.correct(row.as_change())}
          >
            <Icon name={icons.pencil}/>
          </button>
          <button
            class="small icon ghost"
            aria-label="Remove {row.road}, {day}"
            on.click={saved.edit_survey(
              it => editing.remove_change(edit it, row.from, row.to, row.date)
            )}
          >
            <Icon name={icons.trash_2}/>
          </button>
        </div>
        else => "{@table.cell_text(row, field)}"
      }
    }
  </data_table.Table>
  if not @rows.is_empty() {
    <data_table.Footer table={@table} label="Pages of changes" style.margin-top="0.6rem"/>
  }
}

view Figure(value: Int?) {
  if value is some(figure) {
    "{figure.with_commas()}"
  } else {
    <span class="muted">"As before"</span>
  }
}
