import test_tabs

import ../steps { edit_elsewhere, enter, open_setup }
import ../survey/editing

with test_tabs

test "an edit can be undone and redone" {
  tab = open_setup()
  enter(tab, "Fare to Narok", "700")
  tab.click("Undo")
  expect tab.value("Fare to Narok") == "1000" and tab.is_disabled("Undo")
  tab.click("Redo")
  expect tab.value("Fare to Narok") == "700"
}

test "Undo doesn't erase what another tab saved just before an edit" {
  tab = open_setup()
  enter(tab, "Fare to Kisii", "10")
  edit_elsewhere(tab, it => editing.set_cess(edit it, "Narok", 77))
  enter(tab, "Fare to Narok", "20")
  tab.click("Undo")
  expect tab.value("Fare to Narok") == "1000"
  expect tab.value("Cess in Narok") == "77" and tab.is_disabled("Undo")
}

test "Undo doesn't erase what another tab has only just saved" {
  tab = open_setup()
  enter(tab, "Fare to Narok", "20")
  edit_elsewhere(tab, it => editing.set_cess(edit it, "Narok", 77))
  tab.click("Undo")
  expect tab.value("Cess in Narok") == "77" and tab.is_disabled("Undo")
}

test "edits that couldn't be saved can still be undone, one at a time" {
  tab = open_setup()
  tab.set_storage_full(true)
  enter(tab, "Fare to Narok", "20")
  enter(tab, "Fare to Narok", "30")
  for fare in ["20", "1000"] {
    tab.click("Undo")
    expect tab.value("Fare to Narok") == fare
  }
}

test "Undo goes back 50 edits, and no further" {
  set_time_limit(120s)
  tab = open_setup()
  for fare in 1..=52 { enter(tab, "Fare to Narok", "{fare}") }
  for _ in 0..50 { tab.click("Undo") }
  expect tab.is_disabled("Undo") and tab.value("Fare to Narok") == "2"
}
