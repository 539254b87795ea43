// A form for one quote, which is also how a town or a measure is added by hand.
import text_search
import widgets/combobox
import widgets/toasts

import ../state/saved
import ../survey/editing { Report }
import ../survey/survey { kilogram }
import ../survey/written { read_report }
import ../words

// These are outside the view, so that they outlast a visit to another screen.
var date = ""
var town = ""
var price = ""
var measure = ""

pub view QuoteForm() {
  var problem = ""

  // All but the price are kept, since the next quote is likely to share them.
  fn submit() {
    report = read_report(@date, @town, @price, @measure) catch mistake {
      @problem = mistake.message()
      return
    }

    save(report)
    (@price, @problem) = ("", "")
  }

  <form class="panel" on.submit={submit()}>
    <h2>"Add a quote"</h2>
    <label>"Date" <input type="date" value={edit @date}/></label>
    <NameField label="Market town" text={edit @town} known={saved.survey.towns.map(it => it.name)}/>
    <label>"Price, KSh" <input inputmode="decimal" value={edit @price}/></label>
    <NameField
      label="Per"
      text={edit @measure}
      known={saved.survey.measures.map(it => it.name) + [kilogram]}
    />
    if @problem != "" { <p class="lost" role="alert">{@problem}</p> }
    <button>"Add quote"</button>
  </form>
}

// It suggests the names that are known, and takes a new one too.
view NameField(label: Str, edit text: Text, known: [Text]) {
  <label>
    {label}
    <combobox.Combobox
      text={@text}
      options={known.filter(name => text_search.contains(name, @text))}
      on.input={@text = value}
      on.pick={@text = value}
    >
      view row(name) { {name} }
    </combobox.Combobox>
  </label>
}

fn save(report: Report) {
  is_replacing = saved.survey.has_quote(report.town, report.date)
  saved.edit_survey(it => editing.add_reports(edit it, [report]))
  verb = if is_replacing { "Replaced" } else { "Added" }
  toasts.show("{verb} the quote for {report.town} on {words.with_year(report.date.day_number())}.")
}
