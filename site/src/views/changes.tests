import json
import test_tabs { BrowserTab, css }

import ../june { date_in_june, june_survey }
import ../steps {
  add_narok_change, chances_listed, drop_file, enter, fill_in, headline, open_june, rows_of,
  trip_to,
}

with test_tabs

fn listed(tab: BrowserTab) -> List<Text> {
  tab.click("Roads and measures")
  rows_of(tab, "changes", 5)
}

fn open_with_dearer_hauling() -> BrowserTab {
  tab = open_june()
  add_narok_change(tab, "2026-06-14", "", "600", "")
  tab
}

test "a trip pays the hauling of the day that it leaves" {
  set_time_limit(120s)
  tab = open_with_dearer_hauling()
  expect trip_to(tab, "Narok", 13) == "Mon 15 Jun, Wed 17 Jun, +4,500, +1,800"
  expect tab.texts(css(".line-haul td")) == ["4,000", "4,000"]
  expect trip_to(tab, "Narok", 14) == "Tue 16 Jun, Wed 17 Jun, +2,500, −200"
  expect tab.texts(css(".line-haul td")) == ["6,000", "6,000"]
  expect chances_listed(tab).has("Narok | 11 Jun 2026 | 7 | +4,500 | 3 of 7 | Gap closed")
  expect headline(tab) == "29% 4 10 7"
}

test "changes are listed by date, and each figure holds until it's next changed" {
  set_time_limit(120s)
  tab = open_with_dearer_hauling()
  add_narok_change(tab, "2026-06-12", "5", "", "500")
  tab.reload()
  expect listed(tab) == [
    "12 Jun 2026 | Bomet – Narok | 5 | As before | 500",
    "14 Jun 2026 | Bomet – Narok | As before | 600 | As before",
  ]
  expect trip_to(tab, "Narok", 12) == "Wed 17 Jun, Wed 24 Jun, +5,000, −400"
  expect trip_to(tab, "Narok", 14) == "Fri 19 Jun, Wed 24 Jun, +3,000, −2,400"
  expect headline(tab) == "13% 2 13 13"
}

test "a lane's heading has every travel time that's in force on the chart" {
  set_time_limit(120s)
  (date, wanted) = each(
    ("2026-06-01", "5 days"),
    ("2026-06-02", "2 to 5 days"),
    ("2026-06-29", "2 to 5 days"),
    ("2026-06-30", "2 days"),
  )
  tab = open_june()
  add_narok_change(tab, date, "5", "", "")
  tab.click("Chart")
  expect tab.texts(css(".distance")) == ["1 day", wanted].map(it => "{it} away · KSh on the load")
  expect tab.texts(css(".in-view")) == ["1 Jun 2026 to 29 Jun 2026"]
}

test "a second change for a date replaces the first whole, from either end of the road" {
  tab = open_with_dearer_hauling()
  tab.click("Add a change")
  fill_in(tab, [("Between", "Narok"), ("And", "Bomet"), ("From", "2026-06-14"), ("Fare, KSh", "0")])
  tab.click("Save change")
  expect tab.is_visible("Replaced the change to Bomet – Narok on 14 Jun 2026.")
  expect listed(tab) == ["14 Jun 2026 | Bomet – Narok | As before | As before | 0"]
}

test "a change can be corrected and removed, each as one step of Undo" {
  set_time_limit(120s)
  tab = open_with_dearer_hauling()
  tab.click("Correct Bomet – Narok, 14 Jun 2026")
  fill_in(tab, [("From", "2026-06-15"), ("Fare, KSh", "1,200")])
  tab.click("Save change")
  expect listed(tab) == ["15 Jun 2026 | Bomet – Narok | As before | 600 | 1,200"]
  tab.click("Remove Bomet – Narok, 15 Jun 2026")
  expect tab.is_visible("No road has changed.") and headline(tab) == "28% 5 13 10"
  tab.click("Undo")
  tab.click("Undo")
  expect listed(tab) == ["14 Jun 2026 | Bomet – Narok | As before | 600 | As before"]
}

test "a change that can't be used is refused with a reason, and stays to be put right" {
  set_time_limit(120s)
  tab = open_june()
  for (date, days, reason) in [
    ("2026-06-14", "", "A change needs at least one of days, hauling and fare."),
    ("2026-06-14", "91", "The days have to be"),
    ("1969-12-31", "3", "The date has to be"),
    ("2100-01-01", "3", "The date has to be"),
    ("", "3", "The date has to be"),
  ] {
    add_narok_change(tab, date, days, "", "")
    expect tab.has_text(css("dialog [role='alert']"), reason) and tab.value("Days") == days
    tab.click("Cancel")
  }

  tab.click("Add a change")
  fill_in(tab, [("And", "Bomet"), ("From", "2026-06-14"), ("Days", "3")])
  tab.click("Save change")
  expect tab.is_visible("A road needs two different towns.")
  tab.click("Cancel")
  expect tab.is_disabled("Undo")
}

test "a road's changes outlast an edit of its own figures, and go with a removed town" {
  tab = open_with_dearer_hauling()
  enter(tab, "Fare to Narok", "")
  expect listed(tab).size == 1
  tab.click("Remove Narok")
  tab.click("Remove")
  expect listed(tab).is_empty()
}

test "a change doesn't erase one that another tab has only just saved" {
  tab = open_june()
  var theirs = june_survey()
  date = date_in_june(20)
  editing.add_changes(edit theirs, [
    RoadChange { ends: ("Bomet", "Narok"), date, change: Change { fare: 7 } },
  ])
  tab.store(:local, "survey", json.encode(theirs), is_heard: false)
  add_narok_change(tab, "2026-06-14", "", "600", "")
  expect rows_of(tab, "changes", 1) == ["14 Jun 2026", "20 Jun 2026"]
}

fn with_header(rows: [Str]) -> Text { "date,from,to,days,hauling,fare\n" + rows.join("\n") }

test "a file of changes is previewed, and added as one step of Undo" {
  set_time_limit(120s)
  tab = open_june()
  drop_file(tab, :changes, with_header([
    "2026-06-14,narok,Bomet,,600,", "2026-06-12,Bomet,Narok,5,,500",
    "2026-06-12,Bomet,Voi,1,1,1", "2026-06-20,Bomet,Kisii,,,",
  ]))
  expect tab.texts(css("dialog :is(h2, p, li)")) == [
    "2 changes found",
    "2 rows will be skipped.",
    "Row 4: Voi isn’t a town in this survey.",
    "Row 5: A change needs at least one of days, hauling and fare.",
  ]
  expect tab.stored(:local, "survey") == json.encode(june_survey())
  tab.click("Add these changes")
  expect trip_to(tab, "Narok", 14) == "Fri 19 Jun, Wed 24 Jun, +3,000, −2,400"
  expect headline(tab) == "13% 2 13 13"
  tab.click("Undo")
  expect headline(tab) == "28% 5 13 10" and tab.is_disabled("Undo")
}

test "the preview says what gives way, and a road that isn't from home is listed too" {
  tab = open_with_dearer_hauling()
  drop_file(tab, :changes, with_header([
    "2026-06-14,Bomet,Narok,3,,",
    "2026-06-13,Kisii,Narok,1,,",
    "2026-06-13,NAROK,Kisii,,2,",
  ]))
  expect tab.texts(css("dialog p")) == [
    "A road has one change for a date, so 1 row will give way to a later one.",
    "Adding replaces what’s here for 1 row.",
  ]
  tab.click("Add these changes")
  expect listed(tab) == [
    "13 Jun 2026 | Kisii – Narok | As before | 2 | As before",
    "14 Jun 2026 | Bomet – Narok | 3 | As before | As before",
  ]
}

test "a file with no usable change adds nothing, and every row has its reason" {
  tab = open_june()
  drop_file(tab, :changes, "date,town,price,measure")
  expect tab.has_text(css(".changes [role='alert']"), "date, from, to, days, hauling and fare.")
  drop_file(tab, :changes, with_header(["June,Bomet,Narok,1,,\n".repeat(8)]))
  expect tab.count(css("dialog li")) == 8 and tab.is_disabled("Add these changes")
  tab.click("Cancel")
  expect tab.is_disabled("Undo") and tab.count(css(".changes [role='alert']")) == 0
}
