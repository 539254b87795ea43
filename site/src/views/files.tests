import test_tabs { BrowserTab, css, open_tab }

import ../june { figures, open_june, open_with }
import ../rules/calendar { MarketDays }
import ../survey/survey { Town }

with test_tabs

const july =
  "date,town,price,measure\n2026-07-01,Narok,50,kg\n2026-06-17,narok,30,kg\nJuly,Narok,1,kg"

fn drop_file(tab: BrowserTab, text: Str) {
  tab.click("Quotes")
  tab.add_file("prices.csv", "text/csv", text.bytes)
  tab.drop_files(css(".files"), ["prices.csv"])
}

fn quotes_listed(tab: BrowserTab) -> List<Text> {
  tab.texts(css("tbody td")).chunks(7).map(row => row[..3].join(" | "))
}

test "a file is described before anything changes" {
  tab = open_june()
  drop_file(tab, july)
  expect tab.is_visible("2 quotes found") and tab.is_visible("1 row will be skipped.")
  expect tab.has_text(css("dialog li"), "Row 4: The date")
  expect tab.is_visible("Adding replaces what’s here for 1 row.")
  tab.click("Cancel")
  expect tab.is_disabled("Undo")
}

test "added quotes join the survey, and the chart opens on all of it" {
  tab = open_june()
  tab.click("Market days")
  tab.click("Cursors to this view")
  drop_file(tab, july)
  tab.click("Add to this one")
  expect tab.texts(css(".in-view")) == ["1 Jun 2026 to 1 Jul 2026"]

  // Narok is now open only from the 11th to the 17th, and every trip there loses.
  expect figures(tab)[..3] == ["1", "13", "7"]
}

test "a new survey has just the file's quotes, until that's undone" {
  tab = open_june()
  drop_file(tab, july)
  tab.click("Start a new survey")
  tab.click("Quotes")
  tab.click("Save quotes")
  expect tab.downloads()[0].text().lines()[1..]
    == ["2026-06-17,Narok,30.00,kg", "2026-07-01,Narok,50.00,kg"]
  tab.click("Undo")
  expect tab.count(css("tbody tr")) == 14
}

test "a saved file starts with the mark that tells a spreadsheet it's UTF-8" {
  tab = open_june()
  drop_file(tab, "date,town,price,measure\n2026-07-01,Murang’a,50,kg")
  tab.click("Start a new survey")
  tab.click("Quotes")
  tab.click("Save quotes")
  expect tab.downloads()[0].body
    == "\u{feff}date,town,price,measure\r\n2026-07-01,Murang’a,50.00,kg\r\n".bytes
}

test "of a file's two quotes for a day the later is kept, and the preview says so" {
  tab = open_june()
  drop_file(tab, "date,town,price,measure\n2026-07-01,Narok,50,kg\n2026-07-01,NAROK,45,kg")
  expect tab.is_visible("A town has one quote a day, so 1 row will give way to a later one.")
  tab.click("Start a new survey")
  tab.click("Quotes")
  expect tab.texts(css("tbody td"))[..3] == ["1 Jul 2026", "Narok", "45"]
}

test "the sample is marked as invented until a new survey replaces it" {
  set_time_limit(120s)
  tab = open_tab("/")
  drop_file(tab, july)
  tab.click("Add to this one")
  expect tab.is_visible("Invented sample prices")
  drop_file(tab, july)
  tab.click("Start a new survey")
  expect not tab.is_visible("Invented sample prices")
}

test "a file that isn't quotes is refused with a reason" {
  tab = open_june()
  drop_file(tab, "Dear Wanjiru,")
  expect tab.is_visible("The first row has to name the columns date, town, price and measure.")
}

test "a file with two price columns is refused, and one with two notes is read" {
  tab = open_june()
  drop_file(tab, "date,town,price,measure,Price\n2026-07-01,Narok,50,kg,45")
  expect tab.is_visible("That file has more than one price column. Rename or remove all but one.")
  expect not tab.is_visible("1 quote found")
  drop_file(tab, "date,town,price,measure,note,note\n2026-07-01,Narok,50,kg,wet,late")
  expect tab.is_visible("1 quote found")
}

test "a file with no usable row can't wipe the survey" {
  tab = open_june()
  drop_file(tab, "date,town,price,measure")
  expect tab.is_disabled("Start a new survey")
}

test "the survey can be cleared, and the sample brought back" {
  tab = open_june()
  tab.click("Quotes")
  tab.click("Clear everything")
  tab.click("Go ahead")
  expect tab.is_visible("There are no quotes yet.")
  tab.click("Load the sample")
  tab.click("Go ahead")
  tab.click("Save quotes")
  expect tab.downloads()[0].name == "invented-quotes.csv"
}

test "a town is one town however its apostrophe is typed" {
  tab = open_june()
  drop_file(tab, "date,town,price,measure\n2026-06-02,Murang'a,40,kg\n2026-06-09,Murang’a,41,kg")
  tab.click("Start a new survey")
  tab.click("Quotes")
  expect quotes_listed(tab) == ["9 Jun 2026 | Murang'a | 41", "2 Jun 2026 | Murang'a | 40"]

  for (field, text) in [
    ("Date", "2026-06-09"), ("Market town", "Murang‘a"), ("Per", "kg"), ("Price, KSh", "42"),
  ] {
    tab.type(field, text)
  }

  tab.click("Add quote")
  expect tab.is_visible("Replaced the quote for Murang‘a on 9 Jun 2026.")
  expect quotes_listed(tab) == ["9 Jun 2026 | Murang'a | 42", "2 Jun 2026 | Murang'a | 40"]
}

const both_spellings =
  "date,town,price,measure\n2026-06-09,Murang’a,41,kg\n2026-06-09,Murang'a,40,kg"

fn open_with_both_spellings() -> BrowserTab {
  towns = ["Bomet", "Murang'a", "Murang’a"].map(name => Town {
    name,
    market_days: MarketDays { weekdays: [1] },
  })

  open_with(Survey { towns })
}

test "a survey that was saved with both spellings keeps both, and each takes its own" {
  tab = open_with_both_spellings()
  drop_file(tab, both_spellings)
  expect tab.is_visible(
    "A town has one quote a day, so 1 row will give way to a later one. "
      + "The survey that’s here keeps two spellings apart, so adding to it makes that 0."
  )
  tab.click("Add to this one")
  tab.type("Home market", "Murang’a")
  tab.reload()
  expect tab.value("Home market") == "Murang’a"
  tab.click("Quotes")
  expect quotes_listed(tab).sorted() == ["9 Jun 2026 | Murang'a | 40", "9 Jun 2026 | Murang’a | 41"]
}

test "home is still home in a new survey that spells it with another apostrophe" {
  tab = open_with_both_spellings()
  drop_file(tab, both_spellings)
  tab.click("Add to this one")
  tab.type("Home market", "Murang’a")
  drop_file(tab, "{july}\n2026-06-09,Murang'a,40,kg")
  tab.click("Start a new survey")
  expect tab.value("Home market") == "Murang'a"
}
