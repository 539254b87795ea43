// Two tabs share one survey, and a busy tab may act before it hears what the other has saved.
import json
import random
import test_tabs { BrowserTab, open_tab }

import ../june { june_survey }
import ../rules/money { Charge }
import ../rules/trip { Days }
import ../steps { enter, headline, night_field, not_stored, open_june, open_setup }
import ../survey/editing
import ../survey/survey { Road }

with test_tabs

fn stored_survey(tab: BrowserTab) -> Survey {
  json.decode<Survey>(tab.stored(:local, "survey") else panic("it's saved"))
}

fn stored_farmer(tab: BrowserTab) -> Farmer {
  json.decode<Choices>(tab.stored(:local, "choices") else "\{}").farmer
}

fn change_elsewhere(tab: BrowserTab, make_change: fn(edit Survey), is_heard: Bool = false) {
  var theirs = stored_survey(tab)
  make_change(edit theirs)
  tab.store(:local, "survey", json.encode(theirs), is_heard: is_heard)
}

test "Undo doesn't erase what another tab saved just before an edit" {
  tab = open_setup()
  enter(tab, "Fare to Kisii", "10")
  change_elsewhere(tab, it => editing.set_cess(edit it, "Narok", 77))
  enter(tab, "Fare to Narok", "20")
  tab.click("Undo")
  expect tab.value("Fare to Narok") == "1000"
  expect tab.value("Cess in Narok") == "77" and tab.is_disabled("Undo")
}

test "Undo doesn't erase what another tab has only just saved" {
  tab = open_setup()
  enter(tab, "Fare to Narok", "20")
  change_elsewhere(tab, it => editing.set_cess(edit it, "Narok", 77))
  tab.click("Undo")
  expect tab.value("Cess in Narok") == "77" and tab.is_disabled("Undo")
}

test "one of a road's figures doesn't bring back the old values of the others" {
  tab = open_setup()
  slower = Road { travel_days: 3, haul_per_bag: 400, fare: 1000 }
  change_elsewhere(tab, it => editing.set_road(edit it, "Bomet", "Narok", slower))
  enter(tab, "Fare to Narok", "20")
  expect stored_survey(tab).road("Bomet", "Narok") == Road { ..slower, fare: 20 }
}

test "changes that couldn't be saved can still be undone, one at a time" {
  tab = open_setup()
  tab.set_storage_full(true)
  enter(tab, "Fare to Narok", "20")
  enter(tab, "Fare to Narok", "30")
  for fare in ["20", "1000"] {
    tab.click("Undo")
    expect tab.value("Fare to Narok") == fare
  }
}

test "settings that were stored before nights were counted are kept, with a night at 0" {
  tab = open_june()
  tab.store(:local, "choices", `{"home":"","farmer":{"bags":1,"news_delay":1,"shelf_life":7}}`)
  tab.reload()
  expect tab.value("Load, in 90 kg bags") == "1" and tab.value(night_field) == "0"
  expect headline(tab) == "0 0 7"
}

// Each field is in the same record as one that the other tab changes.
table Field | screen: Str          | label: Str {
  haul      | "Roads and measures" | "Hauling to Narok"
  fare      | "Roads and measures" | "Fare to Narok"
  cess      | "Roads and measures" | "Cess in Narok"
  weight    | "Roads and measures" | "Kg per bag in Narok"
  load      | "Chart"              | "Load, in 90 kg bags"
  night     | "Chart"              | night_field
  delay     | "Chart"              | "Days for news to arrive"
}

type Step = enter(Field) | undo | redo | other_tab(is_heard: Bool)

// One long run is drawn, since opening a tab for each of many short ones takes minutes.
fn draw<T: Copy + Owned>(count: Size, possible: [T]) -> List<T> {
  var rng = random.new(2026), steps = List<T>()
  for _ in 0..count { steps.push(possible[rng.below(possible.size)]) }

  steps
}

fn draw_steps() -> List<Step> {
  kinds: List<Step> = [:undo, :undo, :redo, :other_tab(true), :other_tab(false), :other_tab(false)]
  draw(240, kinds + Field.all.map(field => Step.enter(field)))
}

fn enter_elsewhere(tab: BrowserTab, days: Days, is_heard: Bool) {
  change_elsewhere(tab, is_heard: is_heard, it => {
    road = Road { ..it.road("Bomet", "Narok"), travel_days: days }
    editing.set_road(edit it, "Bomet", "Narok", road)
  })

  theirs = Choices { farmer: Farmer { ..stored_farmer(tab), shelf_life: days } }
  tab.store(:local, "choices", json.encode(theirs), is_heard: is_heard)
}

fn is_stored(tab: BrowserTab, field: Field, number: Int) -> Bool {
  now = stored_survey(tab)
  match field {
    :haul => now.road("Bomet", "Narok").haul_per_bag == number
    :fare => now.road("Bomet", "Narok").fare == number
    :cess => now.towns[2].cess_per_bag == number
    :weight => now.weight(now.towns[2], "bag")?.units == 100 * number
    :load => stored_farmer(tab).bags == number
    :night => stored_farmer(tab).night_cost == number
    :delay => stored_farmer(tab).news_delay == number
  }
}

test "whatever a tab does, it saves what's entered and keeps what the other saved" {
  set_time_limit(5m)
  tab = open_setup()
  var their_days: Days = 20
  enter_elsewhere(tab, their_days, true)

  for i, step in draw_steps() {
    match step {
      :enter(field) => {
        tab.click(field.screen)
        number = 1 + i % 89
        enter(tab, field.label, "{number}")
        expect is_stored(tab, field, number)
      }
      :undo => if tab.is_enabled("Undo") { tab.click("Undo") }
      :redo => if tab.is_enabled("Redo") { tab.click("Redo") }
      :other_tab(is_heard) => {
        their_days = (their_days + 1) % 90
        enter_elsewhere(tab, their_days, is_heard)
      }
    }

    expect stored_survey(tab).road("Bomet", "Narok").travel_days == their_days
    expect stored_farmer(tab).shelf_life == their_days
  }
}

type Happening = fare | load | undo | redo | fill | make_room | other_tab | damage | discard

fn bring_about(tab: BrowserTab, happening: Happening, number: Int) {
  match happening {
    :fare => {
      tab.click("Roads and measures")
      enter(tab, "Fare to Narok", "{number}")
    }
    :load => {
      tab.click("Chart")
      enter(tab, "Load, in 90 kg bags", "{number}")
    }
    :undo => if tab.is_enabled("Undo") { tab.click("Undo") }
    :redo => if tab.is_enabled("Redo") { tab.click("Redo") }
    :fill => tab.set_storage_full(true)
    :make_room => tab.set_storage_full(false)
    :other_tab => {
      var theirs = june_survey()
      editing.set_cess(edit theirs, "Narok", Charge(number))
      tab.store(:local, "survey", json.encode(theirs))
    }
    :damage => tab.store(:local, "survey", "not JSON")
    :discard => if tab.is_visible("Discard its text") {
      for button in ["Discard its text", "Go ahead"] { tab.click(button) }
    }
  }
}

// That's every field that a happening changes. The sample has no Narok.
fn shown_by(tab: BrowserTab) -> List<Text> {
  tab.click("Chart")
  var values = List<Text>()
  values.push(tab.value("Load, in 90 kg bags"))
  tab.click("Roads and measures")
  for field in ["Fare to Narok", "Cess in Narok"] {
    if tab.is_visible(field) { values.push(tab.value(field)) }
  }

  values
}

test "the page warns just when a reload would bring back something else" {
  set_time_limit(10m)
  (tab, reloaded) = (open_june(), open_tab("/"))
  bring_about(tab, :load, 1)

  var warnings = 0
  for i, happening in draw(120, Happening.all[..] + [Happening.fare, :undo, :make_room]) {
    bring_about(tab, happening, 2 + i)
    if tab.is_visible("Dismiss") { tab.click("Dismiss") }
    is_warned = tab.is_visible(not_stored)
    reloaded.reload()
    expect is_warned == (shown_by(tab) != shown_by(reloaded))
    warnings += Int(is_warned)
  }

  expect 20 < warnings < 100
}
