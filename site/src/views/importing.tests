// What the panel for quotes and the one for changes do alike with a file, and where they differ.
import test_tabs { BrowserTab, css }

import ../steps { Panel, drop_file, open_june, saved_survey }

with test_tabs

fn refusals(tab: BrowserTab, panel: Panel) -> List<Text> {
  tab.texts(css("{panel.selector} [role='alert']"))
}

test "each panel takes one file at a time, and only text" {
  (tab, panel) = (open_june(), each(Panel.all))
  tab.click(panel.screen)
  for name in ["one.csv", "two.csv"] { tab.add_file(name, "text/csv", "date".bytes) }
  tab.drop_files(css(panel.selector), ["one.csv", "two.csv"])
  expect refusals(tab, panel) == ["Open one file at a time."]

  drop_file(tab, panel, [100, 97, 233, 255, 10])
  expect refusals(tab, panel) == ["That file isn’t UTF-8 text."] and tab.is_disabled("Undo")
}

test "a renamed survey file is known among the quotes, and refused among the changes" {
  tab = open_june()
  text = saved_survey(tab)
  drop_file(tab, :quotes, text, name: "backup.txt")
  expect tab.is_visible("Open this survey?")
  expect tab.has_text(css("dialog"), "It holds 3 towns and 14 quotes.")
  tab.click("Cancel")

  drop_file(tab, :changes, text, name: "backup.txt")
  expect refusals(tab, :changes)
    == ["That isn’t a CSV file, or it has a quotation mark out of place."]
}
