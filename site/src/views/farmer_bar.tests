// What the cost of a night away does to the page.
import test_tabs { css, open_tab }

import ../june { closure, june_survey, with_narok_road_shut }
import ../rules/calendar { MarketDays }
import ../steps {
  books_line, chances_listed, enter, figures, headline, night_field, nights_to, open_at_300,
  open_with,
}

with test_tabs

test "the promise and the result both bear the nights, and the headline follows" {
  tab = open_at_300()
  expect nights_to(tab, "Narok", 13) == "Away for 4 nights. 1,200 1,200, +3,300 +600"
  expect tab.is_visible("Wed 17 Jun: sells at the next market")
  expect books_line(tab, "proceeds") == "40,500 37,800"
    and books_line(tab, "costs") == "37,200 37,200"
  expect headline(tab) == "27% 4 11 7" and figures(tab)[3..] == ["+1,740", "−1,360"]
}

test "a day whose nights use up the promised gain splits a chance" {
  tab = open_at_300()
  expect nights_to(tab, "Narok", 11) == "Away for 6 nights. 1,800 1,800, +2,700 0"
  expect tab.is_visible("The trip only covered its costs.")
  expect nights_to(tab, "Narok", 15) == "Away for 9 nights. 2,700 2,700, +1,800 −3,600"
  expect tab.is_visible("Wed 24 Jun: sells at the next market")
  expect nights_to(tab, "Narok", 18) == "Away for 6 nights. 1,800 1,800, 0 −2,700"
  expect tab.is_visible("The news said stay.")
  expect chances_listed(tab, town: "Narok") == [
    "Narok | 11 Jun 2026 | 7 | +3,600 | 3 of 7 | Gap closed",
    "Narok | 19 Jun 2026 | 3 | +900 | 0 of 3 | Gap closed",
  ]
  expect tab.attribute(css("[aria-label='Gap to Narok'] .stretches"), "d")
    == "M10 0H17V100H10ZM18 0H21V100H18Z"
}

test "the size of the load makes no difference to the nights" {
  tab = open_at_300()
  enter(tab, "Load, in 90 kg bags", "20")
  expect nights_to(tab, "Narok", 13) == "Away for 4 nights. 1,200 1,200, +8,800 +3,400"
  expect headline(tab) == "29% 5 12 10"
}

test "a town that's 0 days away still takes the nights until its next market" {
  var survey = june_survey()
  survey.roads[("Bomet", "Kisii")].travel_days = 0
  survey.towns[1].set_market_days(MarketDays { weekdays: [1, 4] })
  tab = open_at_300(survey: survey)
  expect nights_to(tab, "Kisii", 17) == "Away for 2 nights. 600 —, +5,900 —"
  expect nights_to(tab, "Kisii", 5) == "Away for 4 nights. 1,200 1,200, +1,800 −1,800"
  expect nights_to(tab, "Kisii", 4) == "Away for 1 night. 300 300, +2,700 +900"
}

test "a hold-up's nights are paid for, but don't alter the promise" {
  tab = open_at_300(survey: with_narok_road_shut(14, 16))
  expect nights_to(tab, "Narok", 12)
    == "Away for 12 nights, instead of the 5 expected on leaving. 1,500 3,600, +3,000 −4,500"
}

test "the wait for a shut market is in the promise only if it was shut when he left" {
  (first, told) = each(
    (13, "Away for 11 nights. 3,300 3,300, +1,200 −4,200"),
    (14, "Away for 11 nights, instead of the 4 expected on leaving. 1,200 3,300, +3,300 −4,200"),
  )
  var survey = june_survey()
  survey.towns[2].closures.add(closure(first, 17))
  expect nights_to(open_at_300(survey: survey), "Narok", 13) == told
}

const reason = "A night away has to cost from 0 to 1,000,000 whole shillings."

test "any other cost is refused with a reason, and the last good one stays" {
  set_time_limit(120s)
  tab = open_at_300()
  for bad in ["-1", "−1", "2.5", "1000001", "", "lots", "1e3", "4,50", "9".repeat(30)] {
    expect not tab.is_visible(reason)
    enter(tab, night_field, bad)
    expect tab.is_visible(reason) and tab.value(night_field) == "300"
    expect headline(tab) == "27% 4 11 7"
    test_tabs.wait(10s)
  }

  tab.reload()
  expect tab.value(night_field) == "300" and headline(tab) == "27% 4 11 7"
  enter(tab, night_field, "0")
  expect headline(tab) == "28% 5 13 10"
  expect nights_to(tab, "Narok", 13) == "Away for 4 nights. 0 0, +4,500 +1,800"
}

test "the dearest night is taken, and its books fit a phone even after the longest hold-up" {
  set_time_limit(120s)
  tab = open_with(with_narok_road_shut(14, 26_877))
  tab.resize(360, 800)
  enter(tab, night_field, "1,000,000")
  expect nights_to(tab, "Narok", 12)
    == "Away for 26,871 nights, instead of the 5 expected on leaving. 5,000,000 —, −4,995,500 —"
  expect not tab.overflows_horizontally(css("html"))

  (load, night) = (tab.bounding_box("Load, in 90 kg bags"), tab.bounding_box(night_field))
  expect night.y == load.y and load.x + load.width < night.x
}

test "the sample starts with free nights, and gains less often at 500" {
  set_time_limit(120s)
  tab = open_tab("/")
  expect tab.value(night_field) == "0" and headline(tab) == "73% 1,221 461 111"
  enter(tab, night_field, "500")
  expect headline(tab) == "54% 320 268 38" and figures(tab)[3..] == ["+2,498", "+80"]
}
