// Every chance that opened between the cursors, each of which can be brought up on the chart.
import fields
import extra/data_table { Query }

import ../drawing/viewport { Viewport }
import ../rules/calendar { Day, Period }
import ../rules/chances { Chance, longest_stale_run }
import ../state/cursors
import ../state/focus
import ../state/pick
import ../state/study
import ../words

data Row is fields.Fields {
  town: Text,
  opened: Day,
  days: Int,
  best_promise: Int,
  gained: Int,
  judged: Int,
  ending: Text,
}

fn row_for(town: Str, chance: Chance) -> Row {
  Row {
    town,
    opened: chance.period.first,
    days: chance.period.length(),
    best_promise: chance.best_promise,
    gained: chance.tally.gained,
    judged: chance.tally.judged(),
    ending: chance.ending.label,
  }
}

const columns = [
  data_table.column("town", "Town"),
  data_table.column("opened", "Opened"),
  data_table.column("days", "Days"),
  data_table.column("best_promise", "Best promise"),
  data_table.column("gained", "Trips that gained"),
  data_table.column("ending", "Ending"),
]

pub view ChanceTable() {
  var query = Query { page_size: 10 }
  live rows = study.destinations.flat_map(
    to => to.chances_opening(cursors.period).map(it => row_for(to.name, it))
  )
  live table = data_table.table(
    @rows,
    row => "{row.opened} {row.town}",
    columns,
    @query,
    default_sort: "-best_promise",
    on.query: @query = value,
  )

  <section class="panel chances">
    <header><h2>"Every chance"</h2></header>
    <p class="note">
      "A chance carries on through up to {longest_stale_run} days of stale news or a shut road. Choose one to see it on the chart."
    </p>
    <data_table.Table table={@table} label="Chances" empty="There are none between the cursors.">
      view cell(row, field) {
        match field {
          "town" => <button
            class="link"
            aria-label="Show {row.town}, {words.with_year(row.opened)}"
            on.click={show(row)}
          >
            {row.town}
          </button>
          "opened" => "{words.with_year(row.opened)}"
          "best_promise" => "{words.signed(row.best_promise)}"
          "gained" => if row.judged == 0 { "Unjudged" } else { "{row.gained} of {row.judged}" }
          else => "{@table.cell_text(row, field)}"
        }
      }
    </data_table.Table>
    <data_table.Footer table={@table} style.margin-top="0.6rem"/>
  </section>
}

// The chart leaves a week on each side, for the news before and the last sale after.
fn show(row: Row) {
  focus.show(Viewport.of(Period.between(row.opened - 7, row.opened + row.days + 6)))
  pick.keep(row.town, row.opened)
  Window.scroll_to("chart")
}
