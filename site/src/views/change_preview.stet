// What a CSV file of changes holds, before any of it is added.
import widgets/dialog

import ../state/saved
import ../survey/change_file
import ../survey/editing { RoadChange }
import ../survey/sheet { Contents }
import ../words
import ./importing { ReplacedRows, SkippedRows }

pub view ChangePreview(contents: Contents<RoadChange>, on.close) {
  live repeats = change_file.count_repeats(contents.found)
  live replaced = contents.found.count(it => saved.survey.has_change(it.ends, it.date))

  fn add() {
    changes = contents.found
    saved.edit_survey(it => editing.add_changes(edit it, changes))
    on.close()
  }

  <dialog.Dialog aria-label="The file’s changes" on.close={on.close()}>
    <div class="stack">
      <h2>"{words.counted(contents.found.size, "change")} found"</h2>
      <SkippedRows skipped={contents.skipped}/>
      if @repeats > 0 {
        <p>
          "A road has one change for a date, so {words.counted(@repeats, "row")} will give way to a later one."
        </p>
      }
      <ReplacedRows count={@replaced}/>
      <div class="row">
        <button class="primary" disabled={contents.found.is_empty()} on.click={add()}>
          "Add these changes"
        </button>
        <button class="ghost" autofocus on.click={on.close()}>"Cancel"</button>
      </div>
    </div>
  </dialog.Dialog>
}
