// Two tabs share one survey, and a busy tab may act before it hears what the other has saved.
import json
import test_tabs { BrowserTab }

import ../rules/trip { Days, Farmer }
import ../steps { draw, edit_elsewhere, enter, night_field, open_setup, stored_survey }
import ../survey/editing
import ../survey/survey { Road }
import ./choices { Choices }

with test_tabs

fn stored_farmer(tab: BrowserTab) -> Farmer {
  json.decode<Choices>(tab.stored(:local, "choices") else "\{}").farmer
}

test "one of a road's figures doesn't bring back the old values of the others" {
  tab = open_setup()
  slower = Road { travel_days: 3, haul_per_bag: 400, fare: 1000 }
  edit_elsewhere(tab, it => editing.set_road(edit it, "Bomet", "Narok", slower))
  enter(tab, "Fare to Narok", "20")
  expect stored_survey(tab).road("Bomet", "Narok") == Road { ..slower, fare: 20 }
}

// Each field is in the same record as one that the other tab changes.
table Field | screen: Str          | label: Str {
  haul      | "Roads and measures" | "Hauling to Narok"
  fare      | "Roads and measures" | "Fare to Narok"
  cess      | "Roads and measures" | "Cess in Narok"
  weight    | "Roads and measures" | "Kg per bag in Narok"
  load      | "Chart"              | "Load, in 90 kg bags"
  night     | "Chart"              | night_field
  delay     | "Chart"              | "Days for news to arrive"
}

type Step = enter(Field) | undo | redo | other_tab(is_heard: Bool)

fn draw_steps() -> List<Step> {
  kinds: List<Step> = [:undo, :undo, :redo, :other_tab(true), :other_tab(false), :other_tab(false)]
  draw(240, kinds + Field.all.map(field => Step.enter(field)))
}

fn enter_elsewhere(tab: BrowserTab, days: Days, is_heard: Bool) {
  edit_elsewhere(tab, is_heard: is_heard, it => {
    road = Road { ..it.road("Bomet", "Narok"), travel_days: days }
    editing.set_road(edit it, "Bomet", "Narok", road)
  })

  theirs = Choices { farmer: Farmer { ..stored_farmer(tab), shelf_life: days } }
  tab.store(:local, "choices", json.encode(theirs), is_heard: is_heard)
}

fn is_stored(tab: BrowserTab, field: Field, number: Int) -> Bool {
  now = stored_survey(tab)
  match field {
    :haul => now.road("Bomet", "Narok").haul_per_bag == number
    :fare => now.road("Bomet", "Narok").fare == number
    :cess => now.towns[2].cess_per_bag == number
    :weight => now.weight(now.towns[2], "bag")?.units == 100 * number
    :load => stored_farmer(tab).bags == number
    :night => stored_farmer(tab).night_cost == number
    :delay => stored_farmer(tab).news_delay == number
  }
}

test "whatever a tab does, it saves what's entered and keeps what the other saved" {
  set_time_limit(5m)
  tab = open_setup()
  var their_days: Days = 20
  enter_elsewhere(tab, their_days, true)

  for i, step in draw_steps() {
    match step {
      :enter(field) => {
        tab.click(field.screen)
        number = 1 + i % 89
        enter(tab, field.label, "{number}")
        expect is_stored(tab, field, number)
      }
      :undo => if tab.is_enabled("Undo") { tab.click("Undo") }
      :redo => if tab.is_enabled("Redo") { tab.click("Redo") }
      :other_tab(is_heard) => {
        their_days = (their_days + 1) % 90
        enter_elsewhere(tab, their_days, is_heard)
      }
    }

    expect stored_survey(tab).road("Bomet", "Narok").travel_days == their_days
    expect stored_farmer(tab).shelf_life == their_days
  }
}
