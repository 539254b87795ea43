// A survey in storage that can't be read: keeping its text, offering it and discarding it.
import json
import test_tabs { BrowserTab, css, open_tab }

import ../june { with_narok_road_shut }
import ../steps {
  drop_survey, enter, figures, headline, open_june, open_setup, saved_survey, stored_survey,
  text_saved_by,
}

with test_tabs

const cut_short = `{"towns":[{"name":"Murang’a",`

fn clear_everything(tab: BrowserTab) {
  for button in ["Quotes", "Clear everything", "Go ahead"] { tab.click(button) }
}

test "a damaged survey isn't quietly swapped for the sample" {
  tab = open_june()
  tab.store(:local, "survey", "not JSON")
  tab.reload()
  expect tab.is_visible("The saved survey couldn’t be read, so this is the sample.")
}

test "a damaged survey's text can be saved, even after edits and a reload" {
  set_time_limit(120s)
  tab = open_june()
  expect not tab.is_visible("Save its text")
  tab.store(:local, "survey", cut_short)
  tab.reload()
  expect text_saved_by(tab, "Save its text") == cut_short

  tab.click("Roads and measures")
  enter(tab, "Fare to Kisumu", "20")
  expect tab.is_visible("An earlier survey couldn’t be read, and its text has been kept.")
  expect text_saved_by(tab, "Save its text") == cut_short

  clear_everything(tab)
  tab.reload()
  expect text_saved_by(tab, "Save its text") == cut_short and tab.downloads().size == 3
}

test "a second damaged survey is offered beside the first" {
  set_time_limit(120s)
  tab = open_june()
  tab.store(:local, "survey", cut_short)
  clear_everything(tab)
  tab.store(:local, "survey", "not JSON")
  expect text_saved_by(tab, "Save text 2") == "not JSON"
  clear_everything(tab)
  tab.reload()
  expect ["Save text 1", "Save text 2"].map(it => text_saved_by(tab, it)) == [cut_short, "not JSON"]
}

test "a damaged survey's text is offered by a tab that edits before it hears, or can't save" {
  set_time_limit(120s)
  tab = open_june()
  tab.click("Quotes")
  tab.store(:local, "survey", cut_short, is_heard: false)
  tab.set_storage_full(each(false, true))
  clear_everything(tab)
  expect text_saved_by(tab, "Save its text") == cut_short
}

test "the notice says that it's showing the sample just when it is" {
  set_time_limit(120s)
  tab = open_june()
  tab.store(:local, "survey", cut_short)
  if each(false, true) { tab.reload() }
  expect tab.has_text(css(".alert.danger"), "sample") == tab.is_visible("Invented sample prices")
}

test "opening a survey file mends the storage, even if it's the survey that's showing" {
  tab = open_june()
  text = saved_survey(tab)
  tab.store(:local, "survey", cut_short)
  drop_survey(tab, text)
  tab.click("Go ahead")
  tab.reload()
  expect figures(tab) == ["5", "13", "10", "+2,806", "−294"]
  expect text_saved_by(tab, "Save its text") == cut_short
}

fn discard_by(tab: BrowserTab, button: Str) {
  tab.click(button)
  tab.click("Go ahead")
}

fn holds_text(tab: BrowserTab, text: Str) -> Bool {
  ["survey", "survey.unread", "survey.unread.2"].any(key => tab.stored(:local, key) == text)
}

test "an unreadable survey's text is discarded only after asking, and the survey shown stays" {
  set_time_limit(180s)
  (is_reloaded, is_edited) = (each(false, true), each(false, true))
  tab = open_june()
  tab.store(:local, "survey", cut_short)
  if is_reloaded { tab.reload() }
  if is_edited {
    tab.click("Roads and measures")
    enter(tab, if is_reloaded { "Fare to Kisumu" } else { "Fare to Narok" }, "20")
  }

  shown = headline(tab)
  tab.click("Discard its text")
  tab.click("Cancel")
  expect text_saved_by(tab, "Save its text") == cut_short and holds_text(tab, cut_short)

  discard_by(tab, "Discard its text")
  expect tab.count(css(".alert")) == 0 and headline(tab) == shown
  expect tab.is_enabled("Undo") == is_edited
  tab.reload()
  expect tab.count(css(".alert")) == 0 and headline(tab) == shown
  expect not holds_text(tab, cut_short)
}

test "discarding a text that's still in the survey's place keeps an edit, but ends its Undo" {
  tab = open_setup()
  enter(tab, "Fare to Narok", "20")
  tab.store(:local, "survey", cut_short)
  expect tab.is_enabled("Undo")
  discard_by(tab, "Discard its text")
  expect stored_survey(tab).road("Bomet", "Narok").fare == 20 and tab.is_disabled("Undo")
}

test "discarding one text leaves the other on offer, in every tab" {
  set_time_limit(120s)
  (tab, other) = (open_june(), open_tab("/"))
  tab.store(:local, "survey.unread", cut_short)
  tab.store(:local, "survey.unread.2", "not JSON")
  discard_by(tab, "Discard text 1")
  expect [tab, other].map(it => text_saved_by(it, "Save its text")) == ["not JSON", "not JSON"]
}

test "discarding doesn't erase a survey that another tab saved while it was asking" {
  set_time_limit(120s)
  tab = open_june()
  tab.store(:local, "survey", cut_short)
  tab.click("Discard its text")
  theirs = json.encode(with_narok_road_shut(14, 16))
  tab.store(:local, "survey.unread", cut_short, is_heard: false)
  tab.store(:local, "survey", theirs, is_heard: each(false, true))
  tab.click("Go ahead")
  expect tab.stored(:local, "survey") == theirs and not holds_text(tab, cut_short)
  expect tab.count(css(".alert")) == 0
}

test "discarding keeps an edit that there was no room to save, and saves it if there now is" {
  set_time_limit(120s)
  tab = open_june()
  tab.store(:local, "survey", cut_short)
  tab.set_storage_full(true)
  tab.click("Roads and measures")
  enter(tab, "Fare to Narok", "20")
  is_still_full = each(false, true)
  tab.set_storage_full(is_still_full)
  discard_by(tab, "Discard its text")
  expect not holds_text(tab, cut_short) and not tab.is_visible("Save its text")
  if not is_still_full {
    tab.reload()
    tab.click("Roads and measures")
  }

  expect tab.value("Fare to Narok") == "20"
}
