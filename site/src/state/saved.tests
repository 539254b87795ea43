// Two tabs share one survey, and a busy tab may act before it hears what the other has saved.
import json
import test_tabs { BrowserTab }

import ../june { enter, open_june }
import ../survey/editing
import ../survey/survey { Road }

with test_tabs

fn open_setup() -> BrowserTab {
  tab = open_june()
  tab.click("Roads and measures")
  tab
}

fn stored_survey(tab: BrowserTab) -> Survey {
  json.decode<Survey>(tab.stored(:local, "survey") else panic("it's saved"))
}

fn change_elsewhere(tab: BrowserTab, make_change: fn(edit Survey)) {
  var theirs = stored_survey(tab)
  make_change(edit theirs)
  tab.store(:local, "survey", json.encode(theirs), is_heard: false)
}

test "Undo doesn't erase what another tab saved just before an edit" {
  tab = open_setup()
  change_elsewhere(tab, it => editing.set_cess(edit it, "Narok", 77))
  enter(tab, "Fare to Narok", "20")
  tab.click("Undo")
  expect tab.value("Fare to Narok") == "1000"
  expect tab.value("Cess in Narok") == "77"
}

test "Undo doesn't erase what another tab has only just saved" {
  tab = open_setup()
  enter(tab, "Fare to Narok", "20")
  change_elsewhere(tab, it => editing.set_cess(edit it, "Narok", 77))
  tab.click("Undo")
  expect tab.value("Cess in Narok") == "77" and tab.is_disabled("Undo")
}

test "one of a road's figures doesn't bring back the old values of the others" {
  tab = open_setup()
  slower = Road { travel_days: 3, haul_per_bag: 400, fare: 1000 }
  change_elsewhere(tab, it => editing.set_road(edit it, "Bomet", "Narok", slower))
  enter(tab, "Fare to Narok", "20")
  expect stored_survey(tab).road("Bomet", "Narok") == Road { ..slower, fare: 20 }
}
