import test_tabs { BrowserTab, css }

import ../june { closure, june_survey, with_narok_road_shut }
import ../rules/money { Charge }
import ../steps { enter, figures, headline, open_june, open_with, pick_trip, trip_to, x_of }
import ../survey/editing
import ../survey/survey { Road, Survey }

with test_tabs

// The ticket starts at the day when the best chance opened.
fn open_trip(town: Str, day: Int, survey: Survey = june_survey()) -> BrowserTab {
  tab = open_with(survey)
  expect tab.texts(css(".ticket h2")) == ["17 Jun 2026"]
  pick_trip(tab, town, day)
  tab
}

fn column(tab: BrowserTab, number: Int) -> Text {
  tab.texts(css(".books td:nth-of-type({number})")).join(" ")
}

fn summary(tab: BrowserTab) -> Text { tab.texts(css(".outcome > *")).join(" ") }

// The colors of the outcome, of the promised gain and of the gain on arrival.
fn tones(tab: BrowserTab) -> List<Text> {
  [".outcome span", ".line-gain td:nth-of-type(1)", ".line-gain td:nth-of-type(2)"].map(
    part => tab.attribute(css(part), "class") else ""
  )
}

fn with_fare_to_kisii(fare: Charge) -> Survey {
  var edited = june_survey()
  editing.set_road(edit edited, "Bomet", "Kisii", Road { travel_days: 1, haul_per_bag: 200, fare })
  edited
}

fn lane_of(town: Str) -> Text { css("[aria-label='Gap to {town}']") }

test "a ticket tells a trip's story, and its books add up" {
  tab = open_trip("Kisii", 4)
  expect summary(tab) == "The news said go. The trip lost KSh 600."
  expect tab.texts(css(".story b, .story p")) == [
    "Thu 4 Jun: leaves Bomet",
    "Bomet: KSh 3,000 per bag of 90 kg, 3 days old",
    "Kisii: KSh 80 per tin of 2 kg, 2 days old",
    "Fri 5 Jun: reaches Kisii",
    "Tue 9 Jun: sells at the next market",
    "KSh 72 per tin of 2 kg",
    "Away for 5 nights.",
  ]
  expect tab.texts(css(".books th")) == [
    "KSh", "Promised", "On arrival", "Proceeds", "Home sale given up", "Hauling", "Market cess",
    "Fare", "Nights away", "Costs", "Gain",
  ]
  expect column(tab, 1) == "36,000 30,000 2,000 400 600 0 33,000 +3,000"
  expect column(tab, 2) == "32,400 30,000 2,000 400 600 0 33,000 −600"
  expect tones(tab) == ["lost", "gained", "lost"]
}

// At the usual fare of 600, leaving on the 3rd makes 1,200, and the 6th is promised as much.
test "a trip has to beat its costs by a shilling to be shown as a gain" {
  (fare, told, tone_shown, gained) = each(
    (1799, "The trip gained KSh 1.", "gained", "5"),
    (1800, "The trip only covered its costs.", "lost", "4"),
    (1801, "The trip lost KSh 1.", "lost", "4"),
  )
  tab = open_trip("Kisii", 3, survey: with_fare_to_kisii(fare))
  expect summary(tab) == "The news said go. {told}"
  expect tones(tab) == [tone_shown, "gained", tone_shown]
  expect figures(tab)[0] == gained
}

test "a promise of breaking even is no reason to go" {
  (fare, told, tone_shown, golden) = each(
    (1799, "The news said go. The trip lost KSh 1,799.", "gained", 1),
    (1800, "The news said stay. A trip would have lost KSh 1,800.", "lost", 0),
  )
  tab = open_trip("Kisii", 6, survey: with_fare_to_kisii(fare))
  expect summary(tab) == told
  expect tones(tab) == ["lost", tone_shown, "lost"]
  expect tab.count(css(".outcome.open")) == golden
}

test "the ticket is for the farmer who was chosen" {
  tab = open_trip("Kisii", 10)
  enter(tab, "Load, in 90 kg bags", "4")

  // The 9th's tin at 72 hasn't been heard yet, so the promise is from the 5th's at 76.
  enter(tab, "Days for news to arrive", "2")
  expect tab.is_visible("One trip, with 4 bags")
  expect column(tab, 1) == "13,680 12,400 800 160 600 0 13,960 −280"
  expect column(tab, 2) == "12,600 12,400 800 160 600 0 13,960 −1,360"

  enter(tab, "Days a quote stays fresh", "4")
  expect summary(tab) == "There was no fresh news to act on. A trip would have lost KSh 1,360."
}

test "the ticket is from the home market that was chosen" {
  tab = open_trip("Kisii", 16)
  tab.type("Home market", "Kisii")
  expect tab.texts(css(".story b, .story p")) == [
    "Tue 16 Jun: leaves Kisii",
    "Kisii: KSh 90 per tin of 2 kg, today’s",
    "Bomet: KSh 3,100 per bag of 90 kg, 1 day old",
    "Wed 17 Jun: reaches Bomet",
    "Mon 22 Jun: sells at the next market",
    "KSh 3,100 per bag of 90 kg",
    "Away for 6 nights.",
  ]
  expect column(tab, 2) == "31,000 40,500 2,000 0 600 0 43,100 −12,100"
}

test "a price that hadn't been heard yet is a chance missed" {
  tab = open_trip("Narok", 10)
  expect summary(tab) == "The news said stay. A trip would have gained KSh 1,800."
  expect tab.is_visible("Narok: KSh 38 per kg, 7 days old")
}

test "a stale quote promises nothing, however high it was" {
  tab = open_trip("Kisii", 24)
  expect summary(tab) == "There was no fresh news to act on. The trip can’t be judged."
  expect tab.is_visible("Kisii: KSh 90 per tin of 2 kg, 8 days old and stale")
  expect column(tab, 1) == "— — — — — — — —"
  expect tones(tab) == ["muted", "muted", "muted"]
}

test "the ticket stops at the first day, and the chart follows it there" {
  tab = open_june()
  tab.click("Market days")
  for _ in 1..17 { tab.click("Leave a day earlier") }
  expect tab.is_disabled("Leave a day earlier") and tab.is_visible("Kisii: no quote heard yet")
  expect tab.texts(css(".departure")) == ["Mon 1 Jun"]
}

test "pointing previews a trip, and a click keeps it" {
  tab = open_june()
  tab.point_at(lane_of("Narok"), x_of(tab, 12), 50.0)
  expect summary(tab) == "The news said go. The trip gained KSh 1,800."
  tab.pointer_down()
  tab.pointer_up()
  tab.point_at(lane_of("Kisii"), x_of(tab, 3), 50.0)
  expect summary(tab) == "The news said go. The trip gained KSh 1,200."
  tab.hover(css("h1"))
  expect tab.value("Destination") == "Narok" and tab.texts(css(".ticket h2")) == ["12 Jun 2026"]

  // The line for the journey runs from the 12th to the sale on the 17th.
  (lane, line) = (tab.bounding_box(lane_of("Narok")), tab.bounding_box(css(".journey")))
  expect lane.overlaps(line) and (line.x - lane.x - x_of(tab, 12)).abs() < 1.0
  expect (line.x + line.width - lane.x - x_of(tab, 17)).abs() < 1.0
}

test "a tap picks a trip, and a swipe doesn't" {
  tab = open_june()
  tab.resize(390, 1600)
  tab.finger_down(lane_of("Narok"), x_of(tab, 12), 50.0)
  tab.finger_up()
  tab.finger_down(lane_of("Kisii"), x_of(tab, 3), 50.0)
  tab.finger_move(lane_of("Kisii"), x_of(tab, 9), 50.0)
  tab.finger_up()
  expect tab.value("Destination") == "Narok" and tab.texts(css(".ticket h2")) == ["12 Jun 2026"]
  expect tab.is_visible("Promised +4,500, on arrival +1,800")
}

test "pointing at a shut day says that the road was shut, on a phone too" {
  tab = open_with(with_narok_road_shut(14, 16))
  tab.resize(390, 1600)
  tab.point_at(lane_of("Narok"), x_of(tab, 15), 50.0)
  expect summary(tab) == "The road was shut. Nobody could leave for Narok."
  expect tab.texts(css(".departure, .gist")) == ["The road was shut", "Mon 15 Jun"]
  expect tab.count(css(".journey, .story")) == 0
  expect column(tab, 1) == "— — — — — — — —" and column(tab, 2) == column(tab, 1)
}

test "a story says when the farmer was held up, and gives the year if that's far off" {
  (last, arrives, held_up, sells) = each(
    (14, "Mon 15 Jun", "1 day", "Wed 17 Jun"),
    (26_877, "Fri 1 Jan 2100", "26,864 days", "Wed 6 Jan 2100"),
  )
  tab = open_trip("Narok", 12, survey: with_narok_road_shut(14, last))
  expect tab.texts(css(".story b, .story p"))[3..6] == [
    "{arrives}: reaches Narok",
    "Held up for {held_up}, while the road was shut.",
    "{sells}: sells at the next market",
  ]
}

test "a story says when the farmer missed a shut market, whose quote is still news" {
  set_time_limit(120s)
  var survey = june_survey()
  survey.towns[1].closures.add(closure(12, 12))
  tab = open_trip("Kisii", 8, survey: survey)
  expect tab.texts(css(".story b, .story p"))[3..] == [
    "Tue 9 Jun: reaches Kisii",
    "Missed the market of Fri 12 Jun, which was shut.",
    "Tue 16 Jun: sells at the next market",
    "KSh 90 per tin of 2 kg",
    "Away for 8 nights, instead of the 4 expected on leaving.",
  ]
  expect tab.texts(css(".line-gain td")) == ["+200", "+6,500"]
  expect trip_to(tab, "Kisii", 13) == "Sun 14 Jun, Tue 16 Jun, −2,500, +6,500"
  expect tab.is_visible("Kisii: KSh 70 per tin of 2 kg, 1 day old")
  expect not tab.has_text(css(".story"), "shut")
  expect headline(tab) == "39% 7 11 10"
  tab.click("Roads and measures")
  expect tab.texts(css(".towns td:nth-child(5)")) == ["0", "1", "0"]
}
