# Reviews

## 9 January 2027, at a38b725

Three bugs, each seen in the built page in Chromium. "June" is the survey in site/src/june.tests,
whose market days are still guessed. It shows 28%, with 5 gained, 13 didn't gain and 10 unjudged.

### Bugs

**1. Once the "couldn't be saved" notice is dismissed, later edits are lost with no warning.**

- *Input.* Add to June a CSV file of daily quotes in kg for 40 towns over ten years (146,000 rows).
  The page says "Your changes couldn't be saved on this device." Dismiss that. Set the fare to Kisii
  to 777. A minute later, set Narok's cess to 55 and add the quote 2026-06-19, Kisii, 90, tin. Reload.
- *Right answer.* The edits are kept, or the page says that they aren't. README.md says that it keeps
  its data in the browser, and gives no limit on size.
- *What it did.* None of the three edits brought a warning, and the last said "Added the quote for
  Kisii on 19 Jun 2026." The reload didn't ask, and showed plain June with no notice: a fare of 600,
  no cess and neither the quote nor the file. 116,814 such quotes fitted, and 120,464 didn't.

**2. With a cost for nights, a later quote changes an earlier day's promise and shading.**

- *Input.* In June, set a night to 300. Leaving for Narok on the 18th promises 0, and "The news said
  stay." Add the quote 2026-06-29, Narok, 39, kg.
- *Right answer.* The 18th still promises 0 and isn't gold. SPEC.md allows "only news available at
  departure", and README.md called it proved that a quote that hasn't been heard can't change a
  promise. This one was collected 11 days after he left, and isn't heard until the 30th.
- *What it did.* The 18th promises +600, is gold, and says "The news said go." The 24th turns gold
  too, and Narok's chances go from 7 and 3 days to 11 and 1. The headline goes from 27% to 30%. The
  chart gives no notice. The 18th's promise holds if nights are 0, or Narok's days were set by hand.

**3. A quote with no weight, which should be set aside, changes the figures.**

- *Input.* Add to June the quote 2026-06-29, Narok, 700, debe, and give the debe no weight.
- *Right answer.* 28%, with 5, 13 and 10. README.md says that such a quote "is set aside as if it had
  never been collected".
- *What it did.* 27%, with 3, 8 and 17. Seven judged trips became unjudged, and the mean result went
  from −294 to −400. The chart says only that one quote can't be converted. Dated the 13th, the quote
  gives 33%. Dated the 29th, it changes nothing if Narok's days were set by hand.
- *Also.* In June, replace Narok's price on the 24th with 50, and then add 2026-07-29, Narok, 700,
  debe. Unjudged trips go from 15 to 17, and Narok's chance from 19 days and "Still open" to 21 days
  and "News went stale".

### For the owner to decide

README.md names these gaps. Each was tried, and could hurt a user.

- **Nights make chances seem to close much sooner.** The sample's "half were gone within 7 days"
  becomes 2 days at 500 a night. README.md warns that a wait can split a chance, but the page doesn't.
- **A promise knows when a shut market will reopen, and ignores later closures.** With June at 300
  and Narok's market shut from the 13th to the 17th, leaving on the 12th promises +3,000 and on the
  13th +1,200. These are README.md's two open questions.
- **Every row of a CSV file is maize.** A file with a `crop` column and Narok's maize at 45 and then
  beans at 140, both on 10 June, takes June's mean promise from +2,806 to +36,056. The preview says
  only that a row gives way to a later one.
- **Undo doesn't bring back the settings that a survey file replaced.** With 20 bags and a night at
  300, opening a file and then Undo leaves 10 bags and 0, so the old survey shows 28% and not 29%.
- **A survey file's damage can go unnoticed.** One with a price changed from 45 to 54 opens, as does
  one that has lost its cost of a night.
- **A market that moved its day loses trips.** With 90 weeks of Wednesdays and then 14 of Saturdays,
  100 trips were unjudged. The chart doesn't say why.
- **A killed browser loses its last edits.** A fare entered a second before the kill was gone.

README.md doesn't name these, and an owner could fairly accept them.

- With every road shut, the headline says "The news never said go."
- The sample's "Save quotes" file, opened as a new survey, has no "invented" badge.
- A name with an invisible character in it, such as Narok and a zero-width space, is another town.
- Previewing 78,000 rows for 150 towns that are already in the survey freezes the page for 10 s, or
  29 s if their names have accents. For new towns it takes 1 s.

### Tried, with no fault found

- 100 generated surveys with set market days, changes, closures, nights, long silences and moved
  cursors, against a model written apart from the page. The headline, the shading, the first page of
  chances, the half life and the shares for a day of waiting all agreed.
- The largest price, load and costs from 1970 to 2099, and 40 or 150 towns over ten years.
- Survey files that were cut short, doubled, reordered or had a date twice. CSV files that were
  doubled or in UTF-16. Odd names of towns and measures, saved and opened again in both kinds of file.
- Odd numbers in the fare, cess and weight fields, some in four languages. Double clicks, a click
  that ends an entry on "Roads and measures", two tabs, replacing a survey and undoing that, and taps
  at a phone's width.
