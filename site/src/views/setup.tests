import test_tabs { BrowserTab, css, open_tab }

import ../steps { enter, figures, open_setup }

with test_tabs

fn charted_figures(tab: BrowserTab) -> List<Text> {
  tab.click("Chart")
  figures(tab)
}

test "a cheaper road opens more trips, and is remembered" {
  tab = open_setup()
  enter(tab, "Hauling to Narok", "350")
  enter(tab, "Fare to Narok", "500")
  tab.reload()

  // Narok is 1,000 cheaper, so the 4th to the 7th gain, the 15th to the 21st no longer lose, and
  // the 25th to the 29th are open but unjudged.
  expect charted_figures(tab)[..3] == ["16", "6", "15"]
}

test "a quicker road catches an earlier market" {
  tab = open_setup()
  enter(tab, "Days to Kisii", "0")
  expect charted_figures(tab)[..3] == ["6", "12", "10"]
}

test "a road with a blank in it isn't used, and isn't taken for free" {
  tab = open_setup()
  enter(tab, each("Days to Narok", "Hauling to Narok", "Fare to Narok"), "")
  expect charted_figures(tab)[..3] == ["1", "6", "7"]
  expect tab.texts(css(".alert span")) == ["There’s no complete road from Bomet to Narok."]
  expect tab.texts(css(".lane .name")) == ["To Kisii"]
}

test "a fare of nothing isn't a blank" {
  tab = open_setup()
  enter(tab, "Fare to Narok", "0")

  // Narok is 1,000 cheaper, as it is with the cheaper road above.
  expect charted_figures(tab)[..3] == ["16", "6", "15"]
  expect tab.count(css(".alert")) == 0
}

test "a cost that isn't whole shillings is refused" {
  tab = open_setup()
  enter(tab, "Fare to Narok", each("-5", "12.5", "lots"))
  expect tab.value("Fare to Narok") == "1000" and tab.is_disabled("Undo")
}

test "a road is the same from its other end" {
  tab = open_setup()
  tab.type("Home market", "Kisii")
  expect tab.value("Fare to Bomet") == "600" and tab.value("Fare to Narok") == ""
}

test "two tabs that edit one road at once keep both edits, and can't undo each other's" {
  (one, other) = (open_setup(), open_tab("/"))
  other.click("Roads and measures")
  other.type("Days to Narok", "3")
  enter(one, "Fare to Narok", "700")
  other.press("tab")
  expect one.value("Days to Narok") == "3" and other.value("Fare to Narok") == "700"
  expect one.is_disabled("Undo")
}

test "without its own smaller tin, a town is no longer worth the trip" {
  tab = open_setup()
  expect tab.value("Kg per tin in Kisii") == "2.00"
  enter(tab, "Kg per tin in Kisii", "")

  // Only the tin at 90 still beats home, and no quote judges it.
  expect charted_figures(tab)[..3] == ["4", "7", "10"]
  expect tab.texts(css(".lane .score"))[0] == "7 unjudged"
}

test "the usual weight converts every town that has none of its own" {
  tab = open_setup()
  enter(tab, "Usual kg per bag", "100")
  tab.click("Chart")
  expect tab.texts(css(".prices .level")).last() == "2,700"
}

test "cess is paid where the load is sold" {
  tab = open_setup()
  enter(tab, "Cess in Bomet", "500")
  enter(tab, "Cess in Kisii", "55")
  tab.click("Chart")
  expect tab.texts(css(".line-cess td"))[0] == "550"
}

test "hauling and cess are asked for by the 90 kg, as they're charged, whatever a bag holds" {
  tab = open_setup()
  enter(tab, "Kg per bag in Kisii", "50")
  expect tab.is_visible("Hauling, KSh per 90 kg") and tab.is_visible("Cess, KSh per 90 kg")
  tab.click("Chart")
  expect tab.texts(css(".line-haul td, .line-cess td")) == ["2,000", "—", "400", "—"]
}

test "when home is removed, the next town takes its place" {
  tab = open_setup()
  tab.click("Remove Bomet")
  tab.click("Cancel")
  expect tab.value("Home market") == "Bomet"
  tab.click("Remove Bomet")
  tab.click("Remove")
  expect tab.value("Home market") == "Kisii"
}
