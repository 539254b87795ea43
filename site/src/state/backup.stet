// The survey and the choices together, as a survey file holds them.
import ../survey/survey { Survey }
import ../survey/survey_file { SurveyFile }
import ./choices { Choices }
import ./saved

// Whether a reload would lose some of what's on the screen.
pub live is_needed = saved.is_unstored or choices.are_unstored

pub fn as_file() -> SurveyFile {
  SurveyFile { survey: saved.survey, home: choices.home_name, farmer: choices.farmer }
}

// Undo brings back the survey, but not the home market or the farmer.
pub fn replace_with(file: SurveyFile) {
  saved.edit_survey(it => it = copy file.survey)

  // The survey that's already showing isn't saved again, even over text that can't be read, so
  // another one has to come between.
  if saved.is_unreadable {
    saved.store(Survey {})
    saved.store(file.survey)
  }

  choices.replace_with(Choices { home: file.home, farmer: file.farmer })
}
