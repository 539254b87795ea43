// What the browser keeps between visits. A tab that was frozen may not have heard of another's
// save, so every edit is made to the newest saved value, and not to the one on the screen.
import json { Json }
import storage
import extra/undo

import ../rules/trip { Farmer }
import ../survey/sample
import ../survey/survey { Survey }
import ../survey/survey_file { SurveyFile }

data Choices is Json { home: Text = "", farmer: Farmer = Farmer {} }

var history = undo.History<Survey>.new(max_steps: 50)

// Undo would erase what another tab has saved, so the history is dropped when that happens.
live survey_slot = storage.slot(
  "survey",
  sample.make_survey(),
  shows_notice: false,
  on.outside_change: @history.clear(),
)

live choices = storage.slot("choices", Choices {}, shows_notice: false)

pub live survey = @survey_slot.value
pub live is_unreadable = @survey_slot.is_unreadable
pub live has_read_survey = @survey_slot.found is not none
pub live farmer = @choices.value.farmer
pub live home_name = @choices.value.home

// Whether a reload would lose some of what's on the screen.
pub live is_unstored =
  @survey_slot.has_failed or @choices.has_failed or (@is_unreadable and @has_read_survey)

// There may be room for the choices once the survey has changed. A slot that has failed tries again
// at any change, even an empty one.
task retry_choices {
  restart on @survey

  if @choices.has_failed {
    @choices.change(_ => {})
  }
}

// The text of each survey in storage that couldn't be read.
pub var unread_texts = List<Text>()

live unread_elsewhere = storage.watch("survey.unread", on.outside_change: find_unread_texts())

task follow_unread_texts {
  restart on @survey, @is_unreadable

  find_unread_texts()
}

fn find_unread_texts() {
  @unread_texts = Set.of(unread_keys().filter_map(key => Storage.get(:local, key))).keys()
}

// The slot leaves such a text in place until the next save, and then copies it to "survey.unread",
// or to "survey.unread.2" and so on if that's taken.
fn unread_keys() -> List<Text> {
  var keys = Storage.keys(:local).filter(key => key.starts_with("survey.unread"))
  if @is_unreadable { keys.push("survey") }
  keys
}

// It goes by the text and not by its key, since another tab may have saved a survey there by now.
pub fn discard_unread_text(text: Str) {
  @survey_slot.read_again()
  for key in unread_keys() {
    if Storage.get(:local, key) != text { continue }
    shown = copy @survey
    _ = Storage.set(:local, key, none)

    // The survey on the screen takes the text's place, or it would be lost with it.
    if key == "survey" {
      @survey_slot.read_again()
      @survey_slot.set(shown)
    }
  }

  find_unread_texts()
}

pub fn set_home(name: Str) { @choices.change(it => it.home = name) }

pub fn edit_farmer(make_edit: pure fn(edit Farmer)) {
  @choices.change(it => make_edit(edit it.farmer))
}

pub fn edit_survey(make_edit: pure fn(edit Survey)) {
  before = @survey_slot.change(it => {
    newest = copy it
    make_edit(edit it)
    newest
  })

  if @survey != before { @history.record(before) }
}

pub fn as_file() -> SurveyFile {
  SurveyFile { survey: @survey, home: @home_name, farmer: @farmer }
}

// Undo brings back the survey, but not the home market or the farmer.
pub fn replace_with(file: SurveyFile) {
  edit_survey(it => it = copy file.survey)

  // The slot doesn't save the value that it already has, even over text that it can't read.
  if @is_unreadable {
    @survey_slot.set(Survey {})
    @survey_slot.set(file.survey)
  }

  @choices.set(Choices { home: file.home, farmer: file.farmer })
}

pub live can_undo = @history.can_undo()
pub live can_redo = @history.can_redo()

pub fn undo_edit() {
  var restored = copy @survey
  if @history.undo(edit restored) { restore(restored) }
}

pub fn redo_edit() {
  var restored = copy @survey
  if @history.redo(edit restored) { restore(restored) }
}

// The history leads from the survey that's shown, so it's of no use if another has been saved.
fn restore(version: Survey) {
  shown = @survey
  @survey_slot.change(it => if it == shown { it = copy version })
}
