// What each measure weighs, usually and in each town.
import fields
import extra/data_table

import ../rules/money { Kilos }
import ../state/saved
import ../survey/editing
import ../survey/survey { Measure }
import ../words

// The first row has the usual weights, and no town.
data Row is fields.Fields { town: Text? }

// The prefix keeps a measure's column apart from the table's own, whatever the measure is called.
fn field_for(measure: Measure) -> Text { "weight of {measure.name}" }

pub view Measures() {
  live rows = [Row { town: none }] + saved.survey.towns.map(town => Row { town: town.name })
  live columns = [data_table.column("town", "Where", sortable: false)] + saved.survey.measures.map(
    it => data_table.column(field_for(it), "Kg per {it.name}", has_data: false)
  )
  live table = data_table.table(@rows, row => row.town else "", @columns, is_paged: false)

  <section class="panel measures">
    <header><h2>"Local measures"</h2></header>
    <p class="note">
      "A town uses the usual weight unless it has its own. A quote in a measure with no weight is "
      "set aside. A new measure appears here with its first quote."
    </p>
    <data_table.Table table={@table} label="Measures">
      view cell(row, field) {
        match (saved.survey.measures.first_where(it => field_for(it) == field), row.town) {
          (some(measure), some(town)) => <LocalWeight measure={measure} town={town}/>
          (some(measure), none) => <UsualWeight measure={measure}/>
          else => <b>{row.town else "Usually"}</b>
        }
      }
    </data_table.Table>
  </section>
}

view UsualWeight(measure: Measure) {
  <input
    inputmode="decimal"
    aria-label="Usual kg per {measure.name}"
    placeholder="Needed"
    value={measure.usual_weight}
    on.change={saved.edit_survey(it => editing.set_usual_weight(edit it, measure.name, value))}
  />
}

view LocalWeight(measure: Measure, town: Str) {
  <input
    inputmode="decimal"
    aria-label="Kg per {measure.name} in {town}"
    placeholder={measure.usual_weight.map(it => words.decimal(it)) else ""}
    value={local_weight(town, measure.name)}
    on.change={saved.edit_survey(
      it => editing.set_local_weight(edit it, town, measure.name, value)
    )}
  />
}

fn local_weight(town: Str, measure: Str) -> Kilos? {
  saved.survey.towns[try saved.survey.find_town(town)].local_weights.get(measure)
}
