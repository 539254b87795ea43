// The warning that the survey or the farmer's choices aren't stored.
import json
import test_tabs { BrowserTab, css, open_tab }

import ../june { date_in_june, june_survey }
import ../rules/money { Charge }
import ../steps { draw, drop_file, enter, headline, open_june, saved_survey, text_saved_by }
import ../survey/editing
import ../survey/survey_file

with test_tabs

const not_stored = "This survey isn’t stored in this browser, so a reload would lose its changes. "
  + "“Save survey”, on the Quotes screen, keeps them in a file."

test "an edit that can't be saved is reported in sight, and can be kept in a file" {
  set_time_limit(120s)
  tab = open_june()
  tab.resize(360, 640)
  tab.click("Roads and measures")
  tab.set_storage_full(true)
  enter(tab, "Fare to Narok", "20")
  expect tab.is_visible(not_stored) and not tab.overflows_horizontally(css("html"))
  warning = tab.bounding_box(css(".unstored"))
  expect 0.0 < warning.y < 640.0 - warning.height
  expect survey_file.read(text_saved_by(tab, "Save it now")).survey.road("Bomet", "Narok").fare
    == 20
}

test "a load that couldn't be saved is stored with the next edit that can" {
  tab = open_june()
  tab.set_storage_full(true)
  enter(tab, "Load, in 90 kg bags", "7")
  expect tab.is_visible(not_stored)
  tab.set_storage_full(false)
  tab.click("Roads and measures")
  enter(tab, "Fare to Narok", "20")
  expect not tab.is_visible(not_stored)
  tab.reload()
  expect tab.value("Load, in 90 kg bags") == "7"
}

fn ten_years_in_40_towns() -> Text {
  var text = "date,town,price,measure\n"
  for town in 1..=40 {
    for day in 0..3650 {
      text.add("{date_in_june(-day)},Town {town},{30 + (day + town) % 20},kg\n")
    }
  }

  text
}

test "every screen warns of a survey that's too large to store, until that's undone" {
  set_time_limit(10m)
  tab = open_june()
  drop_file(tab, :quotes, ten_years_in_40_towns())
  tab.click("Add to this one")
  if tab.is_visible("Dismiss") { tab.click("Dismiss") }
  tab.click("Roads and measures")
  enter(tab, "Fare to Kisii", "777")
  for name in ["Chart", "Roads and measures", "Quotes"] {
    tab.click(name)
    expect tab.is_visible(not_stored) and not tab.is_visible("Dismiss")
  }

  kept = survey_file.read(saved_survey(tab)).survey
  expect kept.road("Bomet", "Kisii").fare == 777 and kept.count_quotes() == 146_014

  tab.click("Undo")
  expect tab.is_visible(not_stored)
  tab.click("Undo")
  expect not tab.is_visible(not_stored)
  tab.reload()
  expect headline(tab) == "28% 5 13 10" and not tab.is_visible(not_stored)
}

type Happening = fare | load | undo | redo | fill | make_room | other_tab | damage | discard

fn bring_about(tab: BrowserTab, happening: Happening, number: Int) {
  match happening {
    :fare => {
      tab.click("Roads and measures")
      enter(tab, "Fare to Narok", "{number}")
    }
    :load => {
      tab.click("Chart")
      enter(tab, "Load, in 90 kg bags", "{number}")
    }
    :undo => if tab.is_enabled("Undo") { tab.click("Undo") }
    :redo => if tab.is_enabled("Redo") { tab.click("Redo") }
    :fill => tab.set_storage_full(true)
    :make_room => tab.set_storage_full(false)
    :other_tab => {
      var theirs = june_survey()
      editing.set_cess(edit theirs, "Narok", Charge(number))
      tab.store(:local, "survey", json.encode(theirs))
    }
    :damage => tab.store(:local, "survey", "not JSON")
    :discard => if tab.is_visible("Discard its text") {
      for button in ["Discard its text", "Go ahead"] { tab.click(button) }
    }
  }
}

// That's every field that a happening changes. The sample has no Narok.
fn shown_by(tab: BrowserTab) -> List<Text> {
  tab.click("Chart")
  var values = List<Text>()
  values.push(tab.value("Load, in 90 kg bags"))
  tab.click("Roads and measures")
  for field in ["Fare to Narok", "Cess in Narok"] {
    if tab.is_visible(field) { values.push(tab.value(field)) }
  }

  values
}

test "the page warns just when a reload would bring back something else" {
  set_time_limit(10m)
  (tab, reloaded) = (open_june(), open_tab("/"))
  bring_about(tab, :load, 1)

  var warnings = 0
  for i, happening in draw(120, Happening.all[..] + [Happening.fare, :undo, :make_room]) {
    bring_about(tab, happening, 2 + i)
    if tab.is_visible("Dismiss") { tab.click("Dismiss") }
    is_warned = tab.is_visible(not_stored)
    reloaded.reload()
    expect is_warned == (shown_by(tab) != shown_by(reloaded))
    warnings += Int(is_warned)
  }

  expect 20 < warnings < 100
}
