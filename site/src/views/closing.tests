import json
import random
import test_tabs { BrowserTab, css }

import ../june { closure, date_in_june, june_survey, with_narok_road_shut }
import ../rules/money { Price }
import ../steps { chances_listed, enter, figures, headline, open_june, open_with, trip_to }
import ../survey/editing { Report }
import ../survey/survey { Road, Survey }

with test_tabs

// The chance of the 3rd closes in seven days, and that of the 11th in fourteen. That of the 17th
// goes stale after seven.
test "each day of waiting has its share of chances still open, and of trips that gained" {
  tab = open_june()
  expect tab.has_text(css(".closing .note"), "3 chances opened between the cursors.")
  expect tab.has_text(css(".closing .note"), "gone within 14 days.")
  expect tab.texts(css(".readout b")) == ["3 days late", "100%", "50%"]

  tab.type("Days waited before leaving", "0")
  expect tab.texts(css(".readout b")) == ["at once", "100%", "100%"]
  tab.type("Days waited before leaving", "8")
  expect tab.texts(css(".readout b")) == ["8 days late", "50%", "50%"]
  expect tab.count(css(".chosen .still-open[style*='50%']")) == 1
  expect tab.count(css(".chosen .still-gained[style*='50%']")) == 1
}

test "every day of waiting is read out, up to the 21st" {
  tab = open_june()
  expect tab.count(css(".wait")) == 22
  expect tab.attribute("Days waited before leaving", "max") == "21"

  // The chance of the 17th is left out from the 7th day, and the quotes end 18 days after the 11th.
  for (first, last, open, gained) in [
    (0, 0, "100%", "100%"), (1, 3, "100%", "50%"), (4, 6, "100%", "0%"), (7, 7, "50%", "0%"),
    (8, 10, "50%", "50%"), (11, 11, "50%", "100%"), (12, 13, "50%", "—"),
    (14, 21, "0%", "—"),
  ] {
    for days in first..=last {
      tab.type("Days waited before leaving", "{days}")
      expect tab.texts(css(".readout b"))[1..] == [open, gained]
    }
  }
}

test "a chance that runs to the last quote hasn't closed" {
  tab = open_june()

  // Kisii's tin of the 16th is now fresh to the end of June.
  enter(tab, "Days a quote stays fresh", "13")
  tab.type("Chances in", "Kisii")
  for _ in 1..10 { tab.press_in("First cursor", "right") }
  expect tab.texts(css(".closing .note"))
    == ["1 chance opened between the cursors. Fewer than half were seen to close."]
  expect chances_listed(tab)[0] == "Kisii | 17 Jun 2026 | 13 | +6,500 | Unjudged | Still open"
}

test "a chance that's still open isn't among the half that were gone" {
  tab = open_june()

  // One chance closes in seven days and one in fourteen, and the third is still open after
  // thirteen.
  enter(tab, "Days a quote stays fresh", "13")
  expect tab.has_text(css(".closing .note"), "3 chances opened between the cursors.")
  expect tab.has_text(css(".closing .note"), "gone within 14 days.")
}

test "the chances that ended for want of news are owned up to" {
  tab = open_june()
  expect tab.texts(css(".closing .note")) == [
    "3 chances opened between the cursors. At least half were gone within 14 days. "
      + "1 chance was lost to view through stale news or a shut road.",
  ]
  tab.type("Chances in", "Narok")
  expect tab.texts(css(".closing .note"))
    == ["1 chance opened between the cursors. At least half were gone within 14 days."]
}

test "one town's chances can be looked at alone, until it becomes home" {
  tab = open_june()
  tab.type("Chances in", "Narok")
  expect tab.has_text(css(".closing .note"), "gone within 14 days.")
  tab.type("Home market", "Narok")
  expect tab.value("Chances in") == ""
  expect tab.is_visible("No chance opened between the cursors.")
}

// Bomet is home, and Kisii sells on Mondays and costs 2,500 to reach. Prices are by the kilogram,
// and the days count from 1 January 2026, so the 5th is a Monday.
fn open_2026(bomet: [(Int, Price)], kisii: [(Int, Price)]) -> BrowserTab {
  var survey = Survey {}
  for (town, prices) in [("Bomet", bomet), ("Kisii", kisii)] {
    editing.add_reports(edit survey, prices.map(((day, price)) => Report {
      date: words.date_of(20_453 + day),
      town,
      price,
      measure: "kg",
    }))
  }

  for weekday in 0..7 {
    editing.set_market_day(edit survey, "Kisii", weekday, weekday == 0)
  }

  road = Road { travel_days: 1, haul_per_bag: 200, fare: 500 }
  editing.set_road(edit survey, "Bomet", "Kisii", road)
  open_with(survey)
}

fn fortnightly(price: Price) -> List<(Int, Price)> { List.filled_by(26, i => (5 + 14 * i, price)) }

fn still_open_after(tab: BrowserTab, days: Int) -> Text {
  tab.type("Days waited before leaving", "{days}")
  tab.texts(css(".readout b"))[1]
}

test "a gap that's quoted fortnightly all year is one chance, and is never said to be gone" {
  tab = open_2026(fortnightly(30), fortnightly(50))
  expect tab.texts(css(".closing .note")) == [
    "1 chance opened between the cursors. Fewer than half were seen to close. "
      + "1 chance was lost to view through stale news or a shut road.",
  ]
  expect chances_listed(tab) == ["Kisii | 6 Jan 2026 | 343 | +15,500 | 50 of 50 | News went stale"]
  expect still_open_after(tab, 7) == "100%" and still_open_after(tab, 21) == "100%"
  expect figures(tab)[..3] == ["50", "0", "125"]

  // The chart starts on 5 January, so that's gold from the 6th to the 12th, and from the 20th.
  shading = tab.attribute(css(".stretches"), "d") else panic("a path has a shape")
  expect shading.starts_with("M1 0H8V100H1ZM15 0H22V100H15Z")
}

test "a chance that closes after stale days has those among its days, but no trips on them" {
  tab = open_2026([(5, 30), (19, 30), (33, 30), (40, 30)], [(5, 50), (19, 50), (33, 30)])
  expect chances_listed(tab) == ["Kisii | 6 Jan 2026 | 28 | +15,500 | 2 of 4 | Gap closed"]
  expect tab.texts(css(".closing .note"))
    == ["1 chance opened between the cursors. At least half were gone within 28 days."]
}

// That's every day from 5 January to 14 February.
fn daily(price: Price) -> List<(Int, Price)> { List.filled_by(41, i => (5 + i, price)) }

test "a chance carries on through 30 stale days" {
  tab = open_2026(daily(30), [(5, 50), (42, 50)])
  expect chances_listed(tab) == ["Kisii | 6 Jan 2026 | 40 | +15,500 | Unjudged | Still open"]
}

test "31 stale days end a chance, which is then left out of those that were still open" {
  tab = open_2026(daily(30), [(5, 50), (43, 50)])
  expect chances_listed(tab) == [
    "Kisii | 6 Jan 2026 | 7 | +15,500 | Unjudged | News went stale",
    "Kisii | 13 Feb 2026 | 2 | +15,500 | Unjudged | Still open",
  ]
  expect still_open_after(tab, 6) == "100%" and still_open_after(tab, 7) == "—"
}

test "a chance carries on through a short closure, whose days have no trips and no results" {
  tab = open_with(with_narok_road_shut(14, 16))
  expect chances_listed(tab, town: "Narok")
    == ["Narok | 11 Jun 2026 | 14 | +4,500 | 1 of 8 | Gap closed"]

  // Leaving on the 14th would have gained.
  tab.type("Chances in", "Narok")
  expect tab.texts(css(".readout b")) == ["3 days late", "100%", "—"]
}

test "a chance that a long closure ends isn't gone, and the chart still ends with the quotes" {
  set_time_limit(120s)
  tab = open_with(with_narok_road_shut(20, 61))
  expect trip_to(tab, "Narok", 18) == "Sat 1 Aug, Wed 5 Aug, +1,800, —"
  expect chances_listed(tab).has("Narok | 11 Jun 2026 | 9 | +4,500 | 4 of 7 | Road shut")
  expect tab.texts(css(".closing .note")) == [
    "3 chances opened between the cursors. Fewer than half were seen to close. "
      + "2 chances were lost to view through stale news or a shut road.",
  ]
  expect headline(tab) == "36% 5 9 9"
  expect tab.texts(css(".in-view")) == ["1 Jun 2026 to 29 Jun 2026"]

  tab.type("Chances in", "Narok")
  expect still_open_after(tab, 8) == "100%" and still_open_after(tab, 9) == "—"
}

fn note(tab: BrowserTab) -> Text { tab.texts(css(".closing .note")).join("") }

test "a closure isn't blamed for a chance that would have ended anyway" {
  var survey = june_survey()
  lost = ". 1 chance was lost to view through stale news or a shut road."
  expect note(open_with(survey)).ends_with(lost)

  editing.add_closure(edit survey, :road("Bomet", "Kisii"), closure(24, 24))
  tab = open_with(survey)
  expect note(tab).ends_with(lost)
  expect chances_listed(tab).has("Kisii | 17 Jun 2026 | 7 | +6,500 | Unjudged | Road shut")
}

test "stale news isn't blamed for a chance that a closure cut short" {
  var survey = Survey {}
  for week in 0..12 {
    date = date_in_june(1 + 7 * week)
    editing.add_reports(edit survey, [
      Report { date, town: "A", price: 30, measure: "kg" },
      Report { date, town: "B", price: 50, measure: "kg" },
    ])
  }

  editing.set_road(edit survey, "A", "B", Road { travel_days: 1, haul_per_bag: 100, fare: 100 })
  editing.add_closure(edit survey, :road("A", "B"), closure(9, 50))
  tab = open_with(survey)
  enter(tab, "Days a quote stays fresh", "6")
  expect note(tab)
    == "2 chances opened between the cursors. Fewer than half were seen to close. "
      + "2 chances were lost to view through stale news or a shut road."
}

test "whatever is shut, the note counts the chances that weren't seen to end, and picks no cause" {
  set_time_limit(120s)
  tab = open_june()
  var rng = random.new(2026), counts = Set<Int>()
  for _ in 0..40 {
    var survey = june_survey()
    for town in ["Kisii", "Narok"] {
      first = 1 + rng.below(29)
      closure = closure(first, first + rng.below(40))
      editing.add_closure(edit survey, :road("Bomet", town), closure)
    }

    tab.store(:local, "survey", json.encode(survey))
    lost = chances_listed(tab)
      .count(row => row.ends_with("News went stale") or row.ends_with("Road shut"))
    said =
      note(tab).split_text(". ").list().filter(it => it.contains("stale") or it.contains("shut"))
    expect said.join(". ") == match lost {
      0 => ""
      1 => "1 chance was lost to view through stale news or a shut road."
      else => "{lost} chances were lost to view through stale news or a shut road."
    }

    counts.add(lost)
  }

  expect counts.keys().sorted() == [0, 1, 2]
}
