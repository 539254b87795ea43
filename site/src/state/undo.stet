// Undo and Redo, for this tab's edits to the survey. The farmer's choices aren't undone.
import extra/undo { History }

import ../survey/survey { Survey }
import ./saved

var history = History<Survey>.new(max_steps: 50)

pub live can_undo = @history.can_undo()
pub live can_redo = @history.can_redo()

pub fn undo_edit() {
  var version = copy saved.survey
  if @history.undo(edit version) { saved.restore(version) }
}

pub fn redo_edit() {
  var version = copy saved.survey
  if @history.redo(edit version) { saved.restore(version) }
}

internal fn record(before: Survey) { @history.record(before) }

internal fn forget() { @history.clear() }
