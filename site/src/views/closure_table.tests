import test_tabs { BrowserTab, css, open_tab }

import ../steps {
  add_narok_change, chances_listed, fill_in, headline, open_june, open_setup, pick_trip, rows_of,
  shut_market, shut_narok_road, trip_to,
}

with test_tabs

fn listed(tab: BrowserTab) -> List<Text> {
  tab.click("Roads and measures")
  rows_of(tab, "closures", 3)
}

test "a shut road holds up those who have left, whether it's one closure or two that overlap" {
  set_time_limit(120s)
  tab = open_june()
  if each(false, true) {
    shut_narok_road(tab, "2026-06-14", "2026-06-15")
    shut_narok_road(tab, "2026-06-15", "2026-06-16")
  } else {
    shut_narok_road(tab, "2026-06-14", "2026-06-16")
  }

  tab.reload()
  expect trip_to(tab, "Narok", 11) == "Sat 13 Jun, Wed 17 Jun, +4,500, +1,800"
  expect trip_to(tab, "Narok", 12) == "Wed 17 Jun, Wed 24 Jun, +4,500, −900"
  for day in 13..=17 {
    pick_trip(tab, "Narok", day)
    expect tab.is_visible("The road was shut.") == (14 <= day <= 16)
  }

  expect chances_listed(tab, town: "Narok")
    == ["Narok | 11 Jun 2026 | 14 | +4,500 | 1 of 8 | Gap closed"]
  expect headline(tab) == "13% 2 13 10"
}

test "closures are listed by date, and removing one leaves the days of another" {
  set_time_limit(120s)
  tab = open_june()
  shut_narok_road(tab, "2026-06-15", "2026-06-16")
  shut_market(tab, "Kisii", "2026-06-12", "2026-06-12")
  for _ in 0..2 { shut_narok_road(tab, "2026-06-14", "2026-06-16") }

  expect listed(tab) == [
    "Kisii market | 12 Jun 2026 | 12 Jun 2026",
    "Bomet – Narok road | 14 Jun 2026 | 16 Jun 2026",
    "Bomet – Narok road | 15 Jun 2026 | 16 Jun 2026",
  ]
  tab.click("Remove Bomet – Narok road, 15 Jun 2026 to 16 Jun 2026")
  tab.click("Remove Kisii market, 12 Jun 2026 to 12 Jun 2026")
  expect headline(tab) == "13% 2 13 10"
  tab.click("Undo")
  expect listed(tab).size == 2
}

test "a shut market moves the sales there, and shutting the home market changes nothing" {
  set_time_limit(120s)
  tab = open_june()
  shut_market(tab, "Bomet", "1970-01-01", "2099-12-31")
  expect headline(tab) == "28% 5 13 10"
  shut_market(tab, "Kisii", "2026-06-12", "2026-06-12")
  expect headline(tab) == "39% 7 11 10"
}

test "a closure that can't be is refused with a reason" {
  set_time_limit(120s)
  tab = open_june()
  for (first, last, reason) in [
    ("2026-06-16", "2026-06-14", "A closure can’t end before it begins."),
    ("1969-12-31", "2026-06-14", "Enter a first and a last day, from 1970 to 2099."),
    ("2026-06-16", "2100-01-01", "Enter a first and a last day, from 1970 to 2099."),
    ("2026-06-16", "", "Enter a first and a last day, from 1970 to 2099."),
  ] {
    shut_narok_road(tab, first, last)
    expect tab.texts(css("dialog [role='alert']")) == [reason]
    tab.click("Cancel")
  }

  tab.click("Shut a road")
  tab.type("And", "Bomet")
  tab.click("Save closure")
  expect tab.is_visible("A road needs two different towns.")
  tab.click("Cancel")
  expect tab.is_disabled("Undo") and tab.is_visible("No road or market has been shut.")
}

test "closures go with a removed town" {
  set_time_limit(120s)
  tab = open_june()
  shut_narok_road(tab, "2026-06-14", "2026-06-16")
  for town in ["Narok", "Kisii"] { shut_market(tab, town, "2026-06-12", "2026-06-12") }

  tab.click("Remove Narok")
  tab.click("Remove")
  expect listed(tab) == ["Kisii market | 12 Jun 2026 | 12 Jun 2026"]
}

test "a closure is refused if another tab has removed its town, and one town has no road" {
  set_time_limit(120s)
  (tab, other) = (open_setup(), open_tab("/"))
  tab.click("Shut a market")
  fill_in(tab, [
    ("Market", "Narok"), ("First day shut", "2026-06-10"), ("Last day shut", "2026-06-12"),
  ])
  for button in ["Roads and measures", "Remove Narok", "Remove"] { other.click(button) }
  tab.click("Save closure")
  expect tab.texts(css("dialog [role='alert']")) == ["That town has been removed."]
  tab.click("Cancel")
  expect listed(tab).is_empty()

  for button in ["Remove Kisii", "Remove"] { tab.click(button) }
  expect tab.is_disabled("Add a change") and tab.is_disabled("Shut a road")
  expect tab.is_enabled("Shut a market")
  tab.click("Chart")
  expect tab.is_visible("There’s no other town to compare with Bomet.")
  expect tab.is_visible("There’s nowhere to go yet.")
}

test "changes and closures can be entered, corrected and removed on a phone" {
  set_time_limit(120s)
  tab = open_june()
  tab.resize(360, 800)
  add_narok_change(tab, "2026-06-14", "90", "1,000,000", "1,000,000")
  shut_narok_road(tab, "2026-06-14", "2026-06-16")
  expect not tab.overflows_horizontally(css("html"))

  (correct, remove) = ("Correct Bomet – Narok, 14 Jun 2026", "Remove Bomet – Narok, 14 Jun 2026")
  expect not tab.bounding_box(correct).overlaps(tab.bounding_box(remove))
  tab.click(correct)
  expect not tab.overflows_horizontally(css("dialog"))
  for button in ["Cancel", remove, "Remove Bomet – Narok road, 14 Jun 2026 to 16 Jun 2026"] {
    tab.click(button)
  }

  expect headline(tab) == "28% 5 13 10"
}
