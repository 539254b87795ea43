# Reviews

## 9 January 2027, at a38b725

Three bugs, each seen in the built page in Chromium. "June" is the survey in site/src/june.tests,
whose market days are still guessed. It shows 28%, with 5 gained, 13 didn't gain and 10 unjudged.

### Bugs

**1. Once the "couldn't be saved" notice is dismissed, later edits are lost with no warning.**

- *Input.* Add to June a CSV file of daily quotes in kg for 40 towns over ten years (146,000 rows).
  The page says "Your changes couldn't be saved on this device." Dismiss that. Set the fare to Kisii
  to 777. A minute later, set Narok's cess to 55 and add the quote 2026-06-19, Kisii, 90, tin. Reload.
- *Right answer.* The edits are kept, or the page says that they aren't. README.md says that it keeps
  its data in the browser, and gives no limit on size.
- *What it did.* None of the three edits brought a warning, and the last said "Added the quote for
  Kisii on 19 Jun 2026." The reload didn't ask, and showed plain June with no notice: a fare of 600,
  no cess and neither the quote nor the file. 116,814 such quotes fitted, and 120,464 didn't.

**2. With a cost for nights, a later quote changes an earlier day's promise and shading.**

- *Input.* In June, set a night to 300. Leaving for Narok on the 18th promises 0, and "The news said
  stay." Add the quote 2026-06-29, Narok, 39, kg.
- *Right answer.* The 18th still promises 0 and isn't gold. SPEC.md allows "only news available at
  departure", and README.md called it proved that a quote that hasn't been heard can't change a
  promise. This one was collected 11 days after he left, and isn't heard until the 30th.
- *What it did.* The 18th promises +600, is gold, and says "The news said go." The 24th turns gold
  too, and Narok's chances go from 7 and 3 days to 11 and 1. The headline goes from 27% to 30%. The
  chart gives no notice. The 18th's promise holds if nights are 0, or Narok's days were set by hand.

**3. A quote with no weight, which should be set aside, changes the figures.**

- *Input.* Add to June the quote 2026-06-29, Narok, 700, debe, and give the debe no weight.
- *Right answer.* 28%, with 5, 13 and 10. README.md says that such a quote "is set aside as if it had
  never been collected".
- *What it did.* 27%, with 3, 8 and 17. Seven judged trips became unjudged, and the mean result went
  from −294 to −400. The chart says only that one quote can't be converted. Dated the 13th, the quote
  gives 33%. Dated the 29th, it changes nothing if Narok's days were set by hand.
- *Also.* In June, replace Narok's price on the 24th with 50, and then add 2026-07-29, Narok, 700,
  debe. Unjudged trips go from 15 to 17, and Narok's chance from 19 days and "Still open" to 21 days
  and "News went stale".

### For the owner to decide

README.md names these gaps. Each was tried, and could hurt a user.

- **Nights make chances seem to close much sooner.** The sample's "half were gone within 7 days"
  becomes 2 days at 500 a night. README.md warns that a wait can split a chance, but the page doesn't.
- **A promise knows when a shut market will reopen, and ignores later closures.** With June at 300
  and Narok's market shut from the 13th to the 17th, leaving on the 12th promises +3,000 and on the
  13th +1,200. These are README.md's two open questions.
- **Every row of a CSV file is maize.** A file with a `crop` column and Narok's maize at 45 and then
  beans at 140, both on 10 June, takes June's mean promise from +2,806 to +36,056. The preview says
  only that a row gives way to a later one.
- **Undo doesn't bring back the settings that a survey file replaced.** With 20 bags and a night at
  300, opening a file and then Undo leaves 10 bags and 0, so the old survey shows 28% and not 29%.
- **A survey file's damage can go unnoticed.** One with a price changed from 45 to 54 opens, as does
  one that has lost its cost of a night.
- **A market that moved its day loses trips.** With 90 weeks of Wednesdays and then 14 of Saturdays,
  100 trips were unjudged. The chart doesn't say why.
- **A killed browser loses its last edits.** A fare entered a second before the kill was gone.

README.md doesn't name these, and an owner could fairly accept them.

- With every road shut, the headline says "The news never said go."
- The sample's "Save quotes" file, opened as a new survey, has no "invented" badge.
- A name with an invisible character in it, such as Narok and a zero-width space, is another town.
- Previewing 78,000 rows for 150 towns that are already in the survey freezes the page for 10 s, or
  29 s if their names have accents. For new towns it takes 1 s.

### Tried, with no fault found

- 100 generated surveys with set market days, changes, closures, nights, long silences and moved
  cursors, against a model written apart from the page. The headline, the shading, the first page of
  chances, the half life and the shares for a day of waiting all agreed.
- The largest price, load and costs from 1970 to 2099, and 40 or 150 towns over ten years.
- Survey files that were cut short, doubled, reordered or had a date twice. CSV files that were
  doubled or in UTF-16. Odd names of towns and measures, saved and opened again in both kinds of file.
- Odd numbers in the fare, cess and weight fields, some in four languages. Double clicks, a click
  that ends an entry on "Roads and measures", two tabs, replacing a survey and undoing that, and taps
  at a phone's width.

## 9 January 2027, a second review, at fed4030

Three more bugs, each seen in the built page in Chromium. They're in what the page says and draws. I
found no wrong amount or count, and no more lost data. The code hasn't changed since the review above,
so its three bugs still stand, and they matter more than these.

### Bugs

**1. The page gives the wrong reason why a chance ended, and calls it the only one.**

- *Input.* June says "1 chance ended only because the news went stale", of Kisii's chance from the
  17th to the 23rd. Shut the road to Kisii for the 24th alone.
- *Right answer.* Not that the road was the only cause. The chance ends on the 23rd with or without
  the closure, and the road is open from the 25th, when there's still no fresh news. README.md's rule
  asks for "Road shut" in the list of chances, but not for this sentence.
- *What it did.* "1 chance ended only because the road was shut."
- *Also, the other way round.* Quote A at 30 and B at 50 a kg on the 12 Mondays from 2026-06-01. Give
  the road 1 day, hauling of 100 and a fare of 100, and keep quotes fresh for 6 days. That's one
  chance of 76 days. Shut the road from 9 June to 20 July, and it ends after 6 days, though both towns
  are still quoted every week. The page says "2 chances ended only because the news went stale", and
  doesn't mention the road.

**2. At "Market days", the chart shows wrong dates on a phone or a small window.**

- *Input.* Open the sample 390 pixels wide, and tap "Market days". It shows 10 to 24 January 2023.
- *Right answer.* Each date can be read, or is left out. SPEC.md asks for a chart that's "zoomable
  from years to market days", and the ticket says that it must fit on a phone.
- *What it did.* Each label covers the end of the one before it, so Monday the 16th reads "Mon 1" and
  Wednesday the 18th reads "Wed 1". At 1,024 pixels, most are cut, and the 15th, 17th, 19th
  and 22nd read "Sun 1", "Tue 1", "Thu 1" and "Sun 2". They're cut at 360 and 700 too, but not at
  430, 768, 820 or from 1,180 to 1,366.

**3. On a phone, a chart of several years can have no year on its axis.**

- *Input.* Open the sample 390 pixels wide, and tap "Zoom in" once. Or open a survey of weekly quotes
  from 7 June 2021 to 3 June 2026.
- *Right answer.* The axis says which year a stretch is in, as it does on a wide screen, where that
  survey has "Jul 2022 Jul 2023" and so on.
- *What it did.* The sample's axis reads "Oct Apr Oct Apr Oct Apr", and the survey's reads "Jul Jul
  Jul Jul Jul". Of five surveys that were two to six years long, four had no year on the axis.

### For the owner to decide

README.md names these gaps, and the review above doesn't list them. Each was tried.

- **The sample's invented weights get used for real quotes.** Remove its five towns, and add June's
  quotes, roads and cess. Kisii's 2 kg tin is taken for 2.25 without asking, and the headline is 36%
  and not 28%. Only the "invented" badge hints at it. A new survey would have asked for the weight.
- **Shutting a road can make a chance last longer.** In June, fresh news closes Narok's gap on the
  25th. Shut that road from the 25th to the 28th, and "half were gone within 14 days" becomes 18.
  Shut Kisii's from the 10th to the 16th, and its two chances of 7 days become one of 21.
- **Days with no news count as "still open".** With a gap quoted on 1 June, and no quote until it's
  gone on 6 July, "100% were still open" after 21 days. The news had been stale for two weeks by then.
- **A second change for a road and date erases the first one's other figures.** Hauling of 500 from
  10 June, and then a fare of 2,000 from that day, leaves just the fare. The form does warn of this.
- **A quote may be dated in the future.** Add one to the sample with 2062 typed for 2026. With no
  warning, the chart grows to 42 years, and four more chances end because "the news went stale".

README.md doesn't name these, and an owner could fairly accept them.

- Adding a quote can change the home market. Choose Nairobi in the sample, and start a new survey of
  June, whose home is then Bomet. Add a quote for Nairobi, and that's home again.
- Undo keeps the other survey's cursors. From June, load the sample, put the cursors round a year,
  and Undo. They both land on 1 June, and the headline says "The news never said go."
- A `"` used as a ditto mark in a CSV file's notes swallows the rows down to the next one. Of four
  rows, the preview found two quotes and said that none was skipped.
- With quotes four weeks apart, other towns' prices are specks a pixel wide on a chart of five years.
- If a right click's menu swallows the release, the chart then slides with the mouse, though no
  button is down. I left out the release by hand, since I had no real menu.

### Tried, with no fault found

- The ticket's dates, advice, nights and every line of its books for 5,400 days of 60 generated
  surveys, against a model written apart from the page. They were opened as files, in four time
  zones, with different homes, local weights, changes and closures.
- Pinching, dragging, Ctrl and the wheel, the zoom keys, the slider, and cursors that were pushed past
  each other or off the chart. Sorting and paging the chances. Filtering quotes and then deleting one.
- The quote form's suggestions when one name holds another, as "50 kg bag" holds "kg". Odd entries
  and held arrows in the load. Files dropped beside the drop zone, and storage that's blocked.
- Files of up to 52,000 changes, most for unknown towns, which took under 3 s. Fifty steps of Undo and
  Redo with 100 towns. A survey too large for storage, saved to a file that was then accepted whole.
