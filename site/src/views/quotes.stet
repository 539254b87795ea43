// The screen with every quote, as it was written and as it's converted.
import fields
import icons { Icon }
import extra/data_table { DataTable }

import ../rules/money { Kilos, Price }
import ../state/saved
import ../survey/editing
import ../survey/survey { Survey, SurveyDate, Town }
import ../words
import ./files { FilePanel }
import ./quote_form { QuoteForm }

data Row is fields.Fields {
  date: SurveyDate,
  town: Text,
  price: Price,
  measure: Text,
  weight: Kilos?,
  per_bag: Int?,
}

fn rows_for(survey: Survey, town: Town) -> List<Row> {
  town.entries.map((date, entry) => {
    quote = survey.convert(town, date, entry)
    Row {
      date,
      town: town.name,
      price: entry.price,
      measure: entry.measure,
      weight: quote?.weight,
      per_bag: quote?.value(1),
    }
  })
}

const columns = [
  data_table.column("date", "Collected"),
  data_table.column("town", "Town", filter: true),
  data_table.column("price", "Quoted, KSh"),
  data_table.column("measure", "Measure", filter: true),
  data_table.column("weight", "Its weight, kg"),
  data_table.column("per_bag", "KSh per 90 kg"),
  data_table.actions_column("Delete"),
]

pub view Quotes() {
  <div class="quotes">
    <div class="stack">
      <FilePanel/>
      <QuoteForm/>
    </div>
    <section class="panel"><QuoteTable/></section>
  </div>
}

view QuoteTable() {
  live rows = saved.survey.towns.flat_map(town => rows_for(saved.survey, town))
  live table =
    data_table.table(@rows, row => "{row.date} {row.town}", columns, default_sort: "-date")

  <DataTable table={@table} label="All quotes" empty="There are no quotes yet.">
    view cell(row, field) {
      day = words.with_year(row.date.day_number())
      match field {
        "date" => "{day}"
        "price" => "{words.decimal(row.price)}"
        "weight" => if row.weight is some(kilos) {
          "{words.decimal(kilos)}"
        } else {
          <span class="lost">"Not weighed"</span>
        }
        "per_bag" => "{row.per_bag?.with_commas() else "—"}"
        "actions" => <button
          class="small icon ghost"
          aria-label="Delete {row.town}, {day}"
          on.click={saved.edit_survey(it => editing.remove_quote(edit it, row.town, row.date))}
        >
          <Icon name={icons.trash_2}/>
        </button>
        else => "{@table.cell_text(row, field)}"
      }
    }
  </DataTable>
}
