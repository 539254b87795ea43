import test_tabs { BrowserTab, css, open_tab }

import ../june { enter, figures, open_june }

with test_tabs

fn open_setup() -> BrowserTab {
  tab = open_june()
  tab.click("Roads and measures")
  tab
}

fn charted_figures(tab: BrowserTab) -> List<Text> {
  tab.click("Chart")
  figures(tab)
}

test "a cheaper road opens more trips, and is remembered" {
  tab = open_setup()
  enter(tab, "Hauling to Narok", "350")
  enter(tab, "Fare to Narok", "500")
  tab.reload()

  // Narok is 1,000 cheaper, so the 4th to the 7th gain, the 15th to the 21st no longer lose, and
  // the 25th to the 29th are open but unjudged.
  expect charted_figures(tab)[..3] == ["16", "6", "15"]
}

test "a quicker road catches an earlier market" {
  tab = open_setup()
  enter(tab, "Days to Kisii", "0")
  expect charted_figures(tab)[..3] == ["6", "12", "10"]
}

test "a road with a blank in it isn't used, and isn't taken for free" {
  tab = open_setup()
  enter(tab, "Hauling to Narok", "")
  expect charted_figures(tab)[..3] == ["1", "6", "7"]
}

test "a cost that isn't whole shillings is refused" {
  tab = open_setup()
  enter(tab, "Fare to Narok", each("-5", "12.5", "lots"))
  expect tab.value("Fare to Narok") == "1000" and tab.is_disabled("Undo")
}

test "a road is the same from its other end" {
  tab = open_setup()
  tab.type("Home market", "Kisii")
  expect tab.value("Fare to Bomet") == "600" and tab.value("Fare to Narok") == ""
}

test "a change can be undone and redone" {
  tab = open_setup()
  enter(tab, "Fare to Narok", "700")
  tab.click("Undo")
  expect tab.value("Fare to Narok") == "1000" and tab.is_disabled("Undo")
  tab.click("Redo")
  expect tab.value("Fare to Narok") == "700"
}

test "two tabs that edit one road at once keep both changes, and can't undo each other's" {
  (one, other) = (open_setup(), open_tab("/"))
  other.click("Roads and measures")
  other.type("Days to Narok", "3")
  enter(one, "Fare to Narok", "700")
  other.press("tab")
  expect one.value("Days to Narok") == "3" and other.value("Fare to Narok") == "700"
  expect one.is_disabled("Undo")
}
