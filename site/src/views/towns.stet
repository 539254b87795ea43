// Each town's market days and levy.
import fields
import icons { Icon }
import extra/data_table
import widgets/dialog

import ../rules/calendar { Weekday }
import ../rules/money { Charge }
import ../state/saved
import ../survey/editing
import ../survey/survey { Town }
import ../words

data Row is fields.Fields {
  town: Text,
  weekdays: List<Weekday>,
  cess: Charge,
  quotes: Int,
  off_days: Int,
}

fn row_for(town: Town) -> Row {
  market = saved.survey.market(town)
  Row {
    town: town.name,
    weekdays: market.days.weekdays,
    cess: town.cess_per_bag,
    quotes: town.entries.size,
    off_days: town.entries.count((date, _) => not market.is_held(date.day_number())),
  }
}

const columns = [
  data_table.column("town", "Town"),
  data_table.column("market_days", "Market days", width: 360, has_data: false),
  data_table.column("cess", "Cess, KSh per 90 kg", sortable: false),
  data_table.column("quotes", "Quotes collected"),
  data_table.column("off_days", "Not on a market day"),
  data_table.actions_column("Remove"),
]

pub view Towns() {
  live rows = saved.survey.towns.map(row_for)
  live table = data_table.table(@rows, row => row.town, columns, is_paged: false)

  <section class="panel towns">
    <header><h2>"Markets"</h2></header>
    <p class="note">
      "A load is sold on the first market day after it arrives, and pays that market’s cess. A quote "
      "from any other day is news, but never judges a trip. A new town appears here with its first quote, "
      "and its market days follow its quotes until you change them."
    </p>
    <data_table.Table table={@table} label="Markets">
      view cell(row, field) {
        match field {
          "town" => <b>{row.town}</b>
          "market_days" => <Week town={row.town} held={row.weekdays}/>
          "cess" => <input
            inputmode="numeric"
            aria-label="Cess in {row.town}"
            value={row.cess}
            on.change={saved.edit_survey(it => editing.set_cess(edit it, row.town, value))}
          />
          "actions" => <button
            class="small icon ghost"
            aria-label="Remove {row.town}"
            on.click={remove(row)}
          >
            <Icon name={icons.trash_2}/>
          </button>
          else => "{@table.cell_text(row, field)}"
        }
      }
    </data_table.Table>
  </section>
}

view Week(town: Str, held: [Weekday]) {
  <div class="week">
    for weekday in 0..7 {
      name = words.weekday_names[weekday]
      is_held = held.has(weekday)
      <button
        class="small"
        aria-label="{name} in {town}"
        aria-pressed={is_held}
        disabled={is_held and held.size == 1}
        on.click={saved.edit_survey(
          it => editing.set_market_day(edit it, town, weekday, not is_held)
        )}
      >
        {name}
      </button>
    }
  </div>
}

action remove(row: Row) {
  skip if running

  detail = "Its roads and its {words.counted(row.quotes, "quote")} go with it, as do their changes and closures."
  if await dialog.confirm("Remove {row.town}?", detail, accept: "Remove", is_destructive: true) {
    saved.edit_survey(it => editing.remove_town(edit it, row.town))
  }
}
