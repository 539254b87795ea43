// The survey that the browser keeps between visits. A tab that was frozen may not have heard of
// another's save, so every edit is made to the newest saved survey, and not to the one shown.
import storage

import ../survey/sample
import ../survey/survey { Survey }
import ./undo

// Undo would erase what another tab has saved, so its history is dropped when that happens.
live slot = storage.slot(
  "survey",
  sample.make_survey(),
  shows_notice: false,
  on.outside_change: undo.forget(),
)

pub live survey = @slot.value
pub live is_unreadable = @slot.is_unreadable
pub live has_read_survey = @slot.found is not none

// Whether a reload would bring back some other survey than the one on the screen.
pub live is_unstored = @slot.has_failed or (@is_unreadable and @has_read_survey)

pub fn edit_survey(make_edit: pure fn(edit Survey)) {
  before = @slot.change(it => {
    newest = copy it
    make_edit(edit it)
    newest
  })

  if @survey != before { undo.record(before) }
}

// The functions below add no step to Undo. They're for undoing an edit and for mending the storage.

// This does nothing if another tab has saved a different survey from the one that's shown.
internal fn restore(version: Survey) {
  shown = @survey
  @slot.change(it => if it == shown { it = copy version })
}

// This saves nothing if it's the survey that the slot already has.
internal fn store(version: Survey) { @slot.set(version) }

internal fn read_again() { @slot.read_again() }
