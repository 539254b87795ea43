// What the browser keeps between visits.
import json { Json }
import storage

import ../rules/trip { Farmer }
import ../survey/sample

data Choices is Json { home: Text = "", farmer: Farmer = Farmer {} }

live survey_slot = storage.slot("survey", sample.make_survey())
live choices = storage.slot("choices", Choices {})

pub live survey = @survey_slot.value
pub live farmer = @choices.value.farmer
pub live home_name = @choices.value.home

pub fn set_home(name: Str) { @choices.change(it => it.home = name) }

pub fn set_farmer(chosen: Farmer) { @choices.change(it => it.farmer = chosen) }
