// What a CSV file of quotes holds, before it's added or made into a new survey.
import widgets/dialog

import ../state/saved
import ../state/screen
import ../survey/editing { Report }
import ../survey/quote_file
import ../survey/sheet { Contents }
import ../survey/survey { Survey }
import ../words
import ./importing { ReplacedRows, SkippedRows }

pub view QuotePreview(contents: Contents<Report>, on.close) {
  live replaced = contents.found.count(it => saved.survey.has_quote(it.town, it.date))

  // The first count is for a new survey.
  live repeats = quote_file.count_repeats(Survey {}, contents.found)
  live repeats_if_added = quote_file.count_repeats(saved.survey, contents.found)

  fn add() {
    reports = contents.found
    saved.edit_survey(it => editing.add_reports(edit it, reports))
    screen.open_whole_chart()
  }

  fn start_afresh() {
    var fresh = Survey {}
    editing.add_reports(edit fresh, contents.found)
    saved.edit_survey(it => it = copy fresh)
    screen.open_whole_chart()
  }

  <dialog.Dialog aria-label="The file’s quotes" on.close={on.close()}>
    <div class="stack">
      <h2>"{words.counted(contents.found.size, "quote")} found"</h2>
      <SkippedRows skipped={contents.skipped} most_explained={5}/>
      if @repeats > 0 {
        <p>
          "A town has one quote a day, so {words.counted(@repeats, "row")} will give way to a later one."
          if @repeats_if_added != @repeats {
            " The survey that’s here keeps two spellings apart, so adding to it makes that {@repeats_if_added.with_commas()}."
          }
        </p>
      }
      <ReplacedRows count={@replaced}/>
      <p class="muted">"A new survey drops the quotes, measures and roads that are here now."</p>
      <div class="row">
        <button
          class.primary={saved.survey.has_invented_quotes}
          disabled={contents.found.is_empty()}
          on.click={start_afresh()}
        >
          "Start a new survey"
        </button>
        <button
          class.primary={not saved.survey.has_invented_quotes}
          disabled={contents.found.is_empty()}
          on.click={add()}
        >
          "Add to this one"
        </button>
        <button class="ghost" autofocus on.click={on.close()}>"Cancel"</button>
      </div>
    </div>
  </dialog.Dialog>
}
