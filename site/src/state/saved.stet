// What the browser keeps between visits.
import json { Json }
import storage
import extra/undo

import ../rules/trip { Farmer }
import ../survey/sample
import ../survey/survey { Survey }

data Choices is Json { home: Text = "", farmer: Farmer = Farmer {} }

var history = undo.History<Survey>.new(max_steps: 50)

// Undo would erase what another tab has saved, so the history is dropped when that happens.
live survey_slot = storage.slot("survey", sample.make_survey(), on.outside_change: @history.clear())
live choices = storage.slot("choices", Choices {})

pub live survey = @survey_slot.value
pub live is_unreadable = @survey_slot.is_unreadable
pub live farmer = @choices.value.farmer
pub live home_name = @choices.value.home

pub fn set_home(name: Str) { @choices.change(it => it.home = name) }

pub fn set_farmer(chosen: Farmer) { @choices.change(it => it.farmer = chosen) }

pub fn change(make_change: pure fn(edit Survey)) {
  before = @survey
  @survey_slot.change(make_change)
  if @survey != before { @history.record(before) }
}

pub live can_undo = @history.can_undo()
pub live can_redo = @history.can_redo()

pub fn undo_change() {
  var restored = copy @survey
  if @history.undo(edit restored) { @survey_slot.set(restored) }
}

pub fn redo_change() {
  var restored = copy @survey
  if @history.redo(edit restored) { @survey_slot.set(restored) }
}
