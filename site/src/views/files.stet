// Bringing quotes or a whole survey in from a file, taking them out again, and starting over.
import icons { Icon }
import uploads
import widgets/dialog

import ../state/backup
import ../state/saved
import ../state/screen
import ../survey/editing { Report }
import ../survey/quote_file
import ../survey/sample
import ../survey/sheet { Contents }
import ../survey/survey { Survey }
import ../survey/survey_file { SurveyFile }
import ../words
import ./importing { OpenedFile, file_opener }
import ./quote_preview { QuotePreview }

pub view FilePanel() {
  var pending: Contents<Report>? = none
  live opener = file_opener(on.open: read_file(value))

  // This panel takes a survey file too, which is known by its not having a header for quotes.
  fn read_file(file: OpenedFile) {
    @pending = quote_file.read(file.text) catch refusal {
      if refusal is :not_csv | :no_header(_) and survey_file.could_be(file.name, file.text) {
        return open_survey(file.text)
      }

      return @opener.refuse(refusal.message())
    }
  }

  fn open_survey(text: Str) {
    file = survey_file.read(text) catch damage {
      return @opener.refuse("That survey file can’t be opened. {damage.reason}")
    }

    offer_to_replace(file)
  }

  <uploads.DropZone class="panel files" on.files={@opener.open(value)}>
    <h2>"Bring your own quotes"</h2>
    <p class="note">
      "Open or drop a saved survey, or a CSV file like this one. It stays in your browser."
    </p>
    <pre>
      "date,town,price,measure\n2026-06-01,Bomet,3000,bag\n2026-06-02,Kisii,80,tin\n2026-06-03,Narok,38.50,kg"
    </pre>
    <div class="row">
      <uploads.FileButton
        class="primary"
        accept=".csv,.tsv,.txt,.json"
        multiple={false}
        on.files={@opener.open(value)}
      >
        <Icon name={icons.upload}/>"Open a file"
      </uploads.FileButton>
      <button on.click={save_survey()}><Icon name={icons.download}/>"Save survey"</button>
      <button on.click={save_quotes()}><Icon name={icons.download}/>"Save quotes"</button>
    </div>
    if @opener.problem != "" { <p class="lost" role="alert">{@opener.problem}</p> }
    <div class="row">
      <button class="link" on.click={start_over("Clear everything?", Survey {})}>
        "Clear everything"
      </button>
      <button class="link" on.click={start_over("Load the sample?", sample.make_survey())}>
        "Load the sample"
      </button>
    </div>
  </uploads.DropZone>
  if @pending is some(contents) {
    <QuotePreview contents={contents} on.close={@pending = none}/>
  }
}

pub fn save_survey() {
  download("survey.json", "application/json", survey_file.write(backup.as_file()))
}

fn save_quotes() {
  download("quotes.csv", "text/csv", quote_file.write(saved.survey))
}

fn download(name: Str, content_type: Str, text: Str) {
  prefix = if saved.survey.has_invented_quotes { "invented-" } else { "" }
  Files.download(Files.from_bytes("{prefix}{name}", content_type, text))
}

action offer_to_replace(file: SurveyFile) {
  skip if running

  towns = words.counted(file.survey.towns.size, "town")
  detail = "It holds {towns} and {words.counted(file.survey.count_quotes(), "quote")}. "
    + "It replaces the quotes, measures and roads that are here now, and the home market, the load, "
    + "the cost of a night and the days for news."
  if await dialog.confirm("Open this survey?", detail, accept: "Go ahead", is_destructive: true) {
    backup.replace_with(file)
    screen.open_whole_chart()
  }
}

action start_over(question: Text, replacement: Survey) {
  skip if running

  detail = "This drops the quotes, measures and roads that are here now."
  if await dialog.confirm(question, detail, accept: "Go ahead", is_destructive: true) {
    saved.edit_survey(it => it = copy replacement)
    screen.forget_zoom_and_cursors()
  }
}
