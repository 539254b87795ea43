import test_tabs { css, open_tab }

import ./june { june_survey }
import ./steps { chances_listed, drop_file, enter, figures, headline, night_field, open_june }

with test_tabs

test "the first visit shows the sample" {
  tab = open_tab("/")
  expect tab.value("Home market") == "Kitale"
  expect tab.has_text(css(".headline h2"), "Acting on the news still gained")
}

test "a first survey goes from four quotes to its headline and a trip's books" {
  set_time_limit(120s)
  tab = open_tab("/")
  drop_file(tab, :quotes, """
    date,town,price,measure
    2026-06-01,Bomet,3000,bag
    2026-06-02,Kisii,80,tin
    2026-06-08,Bomet,3100,bag
    2026-06-09,Kisii,72,tin
    """)
  tab.click("Start a new survey")
  expect tab.is_visible("No quote has a weight yet")

  tab.click("Enter the weights")
  for (field, text) in [
    ("Usual kg per bag", "90"), ("Usual kg per tin", "2"),
    ("Days to Kisii", "1"), ("Hauling to Kisii", "100"), ("Fare to Kisii", "600"),
  ] {
    enter(tab, field, text)
  }

  expect headline(tab) == "100% 5 0 2" and figures(tab)[3..] == ["+4,400", "+800"]
  expect tab.texts(css(".story b")) == [
    "Wed 3 Jun: leaves Bomet",
    "Thu 4 Jun: reaches Kisii",
    "Tue 9 Jun: sells at the next market",
  ]
  expect tab.texts(css(".books tbody :is(th, td)")).chunks(3).map(row => row.join(" ")) == [
    "Proceeds 36,000 32,400", "Home sale given up 30,000 30,000", "Hauling 1,000 1,000",
    "Market cess 0 0", "Fare 600 600", "Nights away 0 0", "Costs 31,600 31,600", "Gain +4,400 +800",
  ]
  expect chances_listed(tab) == ["Kisii | 3 Jun 2026 | 7 | +4,400 | 5 of 5 | Still open"]
}

test "the headline counts the trips to every town" {
  tab = open_june()
  expect tab.texts(css(".headline p"))
    == ["Maize from Bomet to dearer markets, 1 Jun 2026 to 29 Jun 2026"]
  expect tab.texts(css(".headline h2")) == ["Acting on the news still gained 28% of the time."]

  // The 18 judged trips were promised 50,500 in all, and made -5,300.
  expect figures(tab) == ["5", "13", "10", "+2,806", "−294"]
  expect tab.texts(css(".headline dt"))
    == ["Gained", "Didn’t gain", "Unjudged", "Mean promise, KSh", "Mean result, KSh"]
}

test "the fare eats nearly every gap for a single bag" {
  tab = open_june()
  enter(tab, "Load, in 90 kg bags", "1")
  expect tab.texts(css(".headline h2")) == ["The news said go, but no trip can be judged."]
  expect figures(tab) == ["0", "0", "7", "—", "—"]
}

test "news that goes stale sooner, or comes sooner, changes the trips" {
  tab = open_june()

  // Home's quotes are now fresh only from Monday to Wednesday, which leaves the 3rd and the 17th
  // for Kisii.
  enter(tab, "Days a quote stays fresh", "2")
  expect figures(tab) == ["1", "0", "1", "+3,000", "+1,200"]

  // That adds the 2nd and the 16th for Kisii, and the 10th and the 17th for Narok.
  enter(tab, "Days for news to arrive", "0")
  expect figures(tab) == ["3", "1", "2", "+3,075", "+825"]

  tab.reload()
  expect figures(tab) == ["3", "1", "2", "+3,075", "+825"]
}

test "a load that makes no sense changes nothing" {
  tab = open_june()
  enter(tab, "Load, in 90 kg bags", each("0", "", "2.5", "1001"))
  expect figures(tab) == ["5", "13", "10", "+2,806", "−294"]
  expect tab.value("Load, in 90 kg bags") == "10"
}

test "whatever is typed on one screen outlasts a visit to any other" {
  set_time_limit(120s)
  (here, fields): (Screen, List<Text>) = each(
    (
      Screen.findings,
      ["Load, in 90 kg bags", night_field, "Days for news to arrive", "Days a quote stays fresh"],
    ),
    (Screen.setup, ["Days to Kisii", "Hauling to Kisii", "Fare to Kisii", "Cess in Kisii"]),
    (Screen.setup, ["Usual kg per tin", "Kg per tin in Kisii"]),
    (Screen.quotes, ["Date", "Market town", "Price, KSh", "Per"]),
  )
  tab = open_june()
  for field in fields {
    text = if field == "Date" { "2026-06-30" } else { "12" }
    for away in Screen.all {
      tab.click(here.label)
      tab.type(field, text)
      tab.click(away.label)
      tab.click(here.label)
      expect tab.value(field).starts_with(text)
    }
  }
}

test "a click lands even if the entry that it ends moves the page" {
  set_time_limit(120s)
  tab = open_june()
  tab.resize(1280, 800)
  tab.type("Days a quote stays fresh", "0")
  before = tab.bounding_box("Leave a day later")
  tab.click("Leave a day later")
  expect tab.is_visible("News this slow is always stale by the time it arrives.")
  expect tab.bounding_box("Leave a day later").y > before.y + before.height
  expect tab.texts(css(".ticket h2")) == ["18 Jun 2026"]
}

test "an entry is charted even if the press that ends it is never released" {
  set_time_limit(120s)
  tab = open_june()
  tab.type("Load, in 90 kg bags", "4")
  tab.point_at(css("h1"), 5.0, 5.0)
  tab.pointer_down()
  expect tab.is_visible("One trip, with 10 bags") and tab.value("Load, in 90 kg bags") == "4"
  test_tabs.wait(2s)
  expect tab.is_visible("One trip, with 4 bags")
}

test "no amount is labeled by a measure that each town weighs for itself" {
  tab = open_june()
  tab.click(each(Screen.all).label)
  amounts = tab.texts(css("th, dt, label, header p")).filter(label => label.contains("KSh"))
  expect not amounts.is_empty()
  for label in amounts {
    expect not june_survey().measures.any(measure => label.contains(measure.name))
  }
}

test "every screen fits a phone" {
  tab = open_june()
  tab.resize(360, 800)
  for name in ["Chart", "Roads and measures", "Quotes"] {
    tab.click(name)
    expect not tab.overflows_horizontally(css("html"))
  }
}

test "clicking and typing at random breaks nothing" {
  set_time_limit(120s)
  open_june().run_random_steps(80)
}
