// Bringing quotes or a whole survey in from a file, taking them out again, and starting over.
import icons { Icon }
import uploads
import widgets/dialog

import ../state/saved
import ../state/screen
import ../survey/editing { Report }
import ../survey/quote_file
import ../survey/sample
import ../survey/sheet { Contents, Skipped }
import ../survey/survey { Survey }
import ../survey/survey_file { SurveyFile }
import ../words

const most_rows_explained = 5

pub view FilePanel() {
  var pending: Contents<Report>? = none
  var problem = ""

  action open_file(files: List<File>) {
    restart if running

    @problem = ""
    [file] = files else return refuse("Open one file at a time.")
    text = await Files.read_text(file) else return refuse("That file isn’t UTF-8 text.")
    @pending = quote_file.read(text) catch refusal {
      return match refusal {
        :not_csv | :no_header(_) if survey_file.could_be(Files.name(file), text) =>
          open_survey(text)
        else => refuse(refusal.message())
      }
    }
  }

  fn open_survey(text: Str) {
    file = survey_file.read(text) catch damage {
      return refuse("That survey file can’t be opened. {damage.reason}")
    }

    offer_to_replace(file)
  }

  fn refuse(reason: Str) { @problem = reason }

  <uploads.DropZone class="panel files" on.files={open_file(value)}>
    <h2>"Bring your own quotes"</h2>
    <p class="note">
      "Open or drop a saved survey, or a CSV file like this one. It stays in your browser."
    </p>
    <pre>
      "date,town,price,measure\n2026-06-01,Bomet,3000,bag\n2026-06-02,Kisii,80,tin\n2026-06-03,Narok,38.50,kg"
    </pre>
    <div class="row">
      <uploads.FileButton
        class="primary"
        accept=".csv,.tsv,.txt,.json"
        multiple={false}
        on.files={open_file(value)}
      >
        <Icon name={icons.upload}/>"Open a file"
      </uploads.FileButton>
      <button on.click={save_survey()}><Icon name={icons.download}/>"Save survey"</button>
      <button on.click={save_quotes()}><Icon name={icons.download}/>"Save quotes"</button>
    </div>
    if @problem != "" { <p class="lost" role="alert">{@problem}</p> }
    <div class="row">
      <button class="link" on.click={start_over("Clear everything?", Survey {})}>
        "Clear everything"
      </button>
      <button class="link" on.click={start_over("Load the sample?", sample.make_survey())}>
        "Load the sample"
      </button>
    </div>
  </uploads.DropZone>
  if @pending is some(contents) {
    <Preview contents={contents} on.close={@pending = none}/>
  }
}

view Preview(contents: Contents<Report>, on.close) {
  live replaced = contents.found.count(it => saved.survey.has_quote(it.town, it.date))
  live repeats = quote_file.count_repeats(Survey {}, contents.found)
  live repeats_if_added = quote_file.count_repeats(saved.survey, contents.found)

  fn add() {
    reports = contents.found
    saved.edit_survey(it => editing.add_reports(edit it, reports))
    screen.open_whole_chart()
  }

  fn start_afresh() {
    var fresh = Survey {}
    editing.add_reports(edit fresh, contents.found)
    saved.edit_survey(it => it = copy fresh)
    screen.open_whole_chart()
  }

  <dialog.Dialog aria-label="The file’s quotes" on.close={on.close()}>
    <div class="stack">
      <h2>"{words.counted(contents.found.size, "quote")} found"</h2>
      if not contents.skipped.is_empty() {
        <p class="lost">"{words.counted(contents.skipped.size, "row")} will be skipped."</p>
        <ul>
          for Skipped { row, mistake } in contents.skipped[
            ..min(contents.skipped.size, most_rows_explained)
          ]
              key row {
            <li>"Row {row}: {mistake.message()}"</li>
          }
        </ul>
      }
      if @repeats > 0 {
        <p>
          "A town has one quote a day, so {words.counted(@repeats, "row")} will give way to a later one."
          if @repeats_if_added != @repeats {
            " The survey that’s here keeps two spellings apart, so adding to it makes that {@repeats_if_added.with_commas()}."
          }
        </p>
      }
      if @replaced > 0 {
        <p>"Adding replaces what’s here for {words.counted(@replaced, "row")}."</p>
      }
      <p class="muted">"A new survey drops the quotes, measures and roads that are here now."</p>
      <div class="row">
        <button
          class.primary={saved.survey.has_invented_quotes}
          disabled={contents.found.is_empty()}
          on.click={start_afresh()}
        >
          "Start a new survey"
        </button>
        <button
          class.primary={not saved.survey.has_invented_quotes}
          disabled={contents.found.is_empty()}
          on.click={add()}
        >
          "Add to this one"
        </button>
        <button class="ghost" autofocus on.click={on.close()}>"Cancel"</button>
      </div>
    </div>
  </dialog.Dialog>
}

pub fn save_survey() {
  download("survey.json", "application/json", survey_file.write(saved.as_file()))
}

fn save_quotes() {
  download("quotes.csv", "text/csv", quote_file.write(saved.survey))
}

fn download(name: Str, content_type: Str, text: Str) {
  prefix = if saved.survey.has_invented_quotes { "invented-" } else { "" }
  Files.download(Files.from_bytes("{prefix}{name}", content_type, text))
}

action offer_to_replace(file: SurveyFile) {
  skip if running

  towns = words.counted(file.survey.towns.size, "town")
  detail = "It holds {towns} and {words.counted(file.survey.count_quotes(), "quote")}. "
    + "It replaces the quotes, measures and roads that are here now, and the home market, the load, "
    + "the cost of a night and the days for news."
  if await dialog.confirm("Open this survey?", detail, accept: "Go ahead", is_destructive: true) {
    saved.replace_with(file)
    screen.open_whole_chart()
  }
}

action start_over(question: Text, replacement: Survey) {
  skip if running

  detail = "This drops the quotes, measures and roads that are here now."
  if await dialog.confirm(question, detail, accept: "Go ahead", is_destructive: true) {
    saved.edit_survey(it => it = copy replacement)
    screen.forget_zoom_and_cursors()
  }
}
