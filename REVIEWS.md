# Reviews

The five bugs below have since been fixed. So have the first review's point 9 for the owner, and the
second's points 1 and 11.

## 2027-01-09, of 67a7696

Four bugs were found: two in supplied links, and two in pasting. None was found in the arithmetic,
or in the change on a year earlier.

### What was tried

- About fifty odd pastes, odd numbers in a link's form, and names that look like formulas.
- Changing an entry and changing it back, unticking and removing, forms left open in two tabs, full
  storage, and sorting the table while inflation and the interval change.
- 515 random studies on the built page in Chromium, with revisions, holes, unticked fragments and
  inflation. Each of 1,382 presses of **Use** gave its row's total, each change in the CSV matched
  the CSV's own values, unticking and ticking again changed nothing, and no error was logged.
- 240 chained releases, 240 revisions of one original, and 4,800 months. The slowest step took 4 s.
- A search for a mix of periods that goes beyond "All together". The worst was by 0.02 of a point.

### Bugs

Each starts from an empty study, unless it says otherwise. A `/` is a new line in a paste.

**1. Making a fragment a revision, and changing it back, leaves its link on another fragment.**

- Input: paste A as `2008 100 / 2009 110 / 2010 120`, B as `2010 100 / 2011 104 / 2012 110`, and C
  as `2013 112 / 2014 115`. At the break, supply the link "They have the same base", from B to C.
  Edit B, make it a revision of A, and save. Edit B again, make it a revision of nothing, and save.
- Right: what it was before the two edits, "Prices rose 38.0% from 2008 to 2014", with +1.8% on a
  year earlier for 2013. The fragments are as they were, and she only ever said that B and C have
  one base.
- Seen: "Prices rose 15.0%", and −15.2% for 2013, with no warning. The list now has "Your link from
  “A” to “C”: both have the same base", which she never supplied. A link by a published factor moves
  in the same way, and the method note cites it as her assumption about A.

**2. A link's form that's left open saves its link into another study, where it joins new
fragments.**

- Input: open the example in two tabs. In the first, press **Supply a link** and choose "They have
  the same base". In the second, press **Start your own**. In the first, press **Link them**. In the
  second, paste Old as `2008 100 / 2009 150`, and New as `2012 100 / 2013 101`.
- Right: two pieces, with a break at 2012. SPEC.md says that fragments with no overlap stay separate
  unless she supplies a link, and hers was for two fragments of the example.
- Seen: the form, now titled "Link “” to “”", is accepted. Old and New are joined as soon as they're
  pasted, and the headline is "Prices rose 1.0% from 2008 to 2013". The method note says that it's
  "on the supplied assumption that both have the same base".

**3. Monthly dates with empty cells are read as complete quarters.**

- Input: `2018-01-01,100 / 2018-02-01, / 2018-03-01, / 2018-04-01,103 / 2018-05-01, / 2018-06-01,`
- Right: two monthly figures, so both quarters are marked incomplete, as SPEC.md asks, and there's
  no quarterly trend. The dates are a month apart, and README.md only reads dates as quarters if
  they're all a quarter apart. The page gives this answer if the empty cells hold `..`.
- Seen: the preview says "2 quarterly figures, 2018 Q1 to 2018 Q2", and names nothing as missing or
  skipped. The CSV calls both `complete`, and the headline is "Prices rose 3.0% from 2018 Q1 to
  2018 Q2".

**4. A short table below another is read under the first one's headings.**

- Input: `Year Q1 Q2 Q3 Q4 / 2018 100 101 102 103 / Year Jan Feb Mar / 2019 104 105 106`
- Right: it's refused. The last three figures are headed as months, and README.md says that what
  could be misread is refused, as is a fragment with two intervals.
- Seen: January, February and March become 2019 Q1, Q2 and Q3, each `complete`, and the headline is
  "Prices rose 6.0% from 2018 Q1 to 2019 Q3". The preview says "7 quarterly figures" and "Skipped as
  text: line 3". In the same way, `Annual average / 2019 105` below the first table is read as
  2019 Q1, and a second table headed `Year Q2 Q3` is read as Q1 and Q2.

### For the owner to decide

Each of these was seen, looks deliberate, and could hurt a user.

1. **A revision on a slightly different base gives a false fall.** With A as `2008 100 / 2009 102 /
   2010 105`, and its revision as `2010 100 / 2011 102`, 2010 is −2.0% on a year earlier, though
   prices fell in neither edition. The editor only warns of a difference of more than 8%.
2. **A new link deletes an earlier one between the same two fragments, without asking.** Untick the
   revision that has a link's period, supply another link at the break, and tick it again. The first
   link and its source are gone, and in one study the headline went from 15.6% to 10.3%.
3. **Removing an unticked original can change the series.** Its link passes to the revision that has
   its period even if that's unticked too, and so stops working. The page lists it as not in use.
4. **Some periods that could be misread are accepted,** and only the preview shows how. Quarters
   written as `2019-1` to `2019-4` become January to April. Half-years dated `2019-01-01` and
   `2019-07-01` become a complete Q1 and Q3. Figures for 31 December become whole years.
5. **A dot is a decimal point even beside decimal commas.** `2018 998,5 / 2019 1.002` is read as a
   fall of 99.9%, with no remark.
6. **A blank that's lost from a table's last row** puts the later figures a period early. The
   preview doesn't say that the row was short.
7. **A date of publication counts from its start,** so a final edition dated `2010` loses to one
   dated `Mar 2010`, even if it was pasted later.
8. **An incomplete period is deflated by a coarser index's whole figure.** With a yearly inflation
   index, a year that has only Q1 is divided by all of that year's prices. It's marked incomplete,
   but the method note says "over the same months".
9. **The table and the CSV round a half differently.** From 80 to 81 is `1.250000` in the CSV and
   +1.2% in the table, where a spreadsheet would show 1.3%.
10. **Saving the inflation index overwrites another tab's change to it,** without the warning that a
    fragment's editor gives. Only Undo in the tab that saved last brings it back.

## 2027-01-09, of be63e7d

This second review looked where the first didn't, at the same code. It found one more bug, in
pasting. The first review's four are still open, and aren't repeated here.

### What was tried

All of it was on the built page in Chromium.

- Saving a study and opening it again, a file that's cut short, one with no list of chosen periods,
  and one that has lost an original. Files of figures in other encodings and line endings, and one
  with 24,000 daily figures.
- Tables with one column or two lines of headings, and one paste that holds two reports.
- Ctrl+Z in and out of dialogs, Escape many times, double clicks, and Undo across two tabs.
- The chart and its readout, searching the table, a phone's width, the method note's wording, the
  years 1800 and 2199, and the largest and smallest links.
- 1,456 random steps in 104 random studies. After every third step, the text, controls and charts
  were just what a newly opened tab showed. Undoing every step brought back the first screen, and no
  error was logged.
- 240 monthly releases with a base year, inflation and the table open, all at once.

### Bugs

It starts from an empty study. A `/` is a new line in a paste.

**1. A table with one column, headed by a quarter or a month, is read as complete years.**

- Input: paste A as `Year Q4 / 2018 100 / 2019 110`. Paste B as `2019 Q1 95 / 2019 Q2 100 /
  2019 Q3 105 / 2019 Q4 110 / 2020 Q1 110 / 2020 Q2 110 / 2020 Q3 110 / 2020 Q4 110`.
- Right: A has two fourth quarters, as its heading says. It agrees with B in 2019 Q4, so its factor
  is 1, and "Prices rose 10.0% from 2018 Q4 to 2020 Q4". The page gives that if A is written as
  `2018 Q4 100 / 2019 Q4 110`. Refusing A would be right too. README.md says that what could be
  misread is refused, that a year is complete just when it has all of its months, and that part of
  a period is never compared with the whole of one.
- Seen: the preview says "2 yearly figures" and "Skipped as text: line 1". A's fourth quarter is
  matched with B's average for all of 2019, so A is multiplied by 0.9318. The CSV calls 2018
  `complete`, and the headline is "Prices rose 18.0% from 2018 to 2020". A column headed `Dec` is
  read in the same way, and so is `Year,Q1,Q2,Q3 / 2018,100,, / 2019,110,,`. Unlike the first
  review's bug 4, this needs no other table above it.

### For the owner to decide

Each of these was seen, looks deliberate, and could hurt a user.

1. **A change of base inside one paste is read as a fall in prices.** `2010 = 100 / 2017 120 /
   2018 125 / 2019 = 100 / 2019 100 / 2020 103` gives "Prices fell 14.2%" and "There are no seams".
   The preview only says that lines 1 and 4 were skipped as text.
2. **"Other joining choices give the same total" leaves out the overlaps that weren't used.** A is
   100 from 2008 to 2011, B is 100 in 2011 and 2012, and C is 80, 90, 100, 100, 100 from 2009. Prices
   "ended level", with that sentence and no range. Choose 2009 at A with C, and they rose 25.0%. The
   gap is listed under Seams, but nothing by the headline points to it.
3. **Unticking an original can rescale one of its revisions against another.** O is 100, 110, 120
   from 2009. Its revisions are R1, `2009 100`, then R2, `2009 100 / 2010 110`, and R3, `2010 115 /
   2011 125`. Unticking O turns +25.0% into +19.6%, though O supplied no figure, R2 and R3 share a
   year, and the list still shows all three as revisions. Unticking R1 too gives +25.0% again, and
   then removing O gives +19.6%, so an unticked fragment has changed the answer.
4. **A second line of headings that shows a financial year is skipped.** With `Year Q1 Q2 Q3 Q4 /
   Jul-Sep Oct-Dec Jan-Mar Apr-Jun / 2018 100 101 102 103`, every figure is two quarters out.
5. **A page's footer can be read as a figure.** `March 2020   12` below `2020-01 101 / 2020-02 102`
   becomes March's index, and completes the quarter.
6. **A change in another tab ends the Undo that "Replace the study" promises.** The dialog says
   "Undo brings it back until you leave this page". Replace a study, and press **Yearly** in a second
   tab. Now neither tab can bring it back.
7. **A short inflation index can shrink the headline to a year, and move the base.** Take separate
   fragments for 2000 to 2011 and 2013 to 2022, based on 2005, and an index for 2010 to 2022. The
   headline measures 2010 to 2011, though the other piece has ten real values. The CSV's `index`
   moves to 2010 = 100, and the list of bases calls 2005 "not complete", though only the index
   lacks it.
8. **A downward revision is overstated.** From 100 to 80 is "revised, by up to 25.0%", since it's
   taken over the smaller figure. Nothing says so.
9. **A period with no figure at all isn't named in what's exported.** If 2019 Q3 is missing, the CSV
   goes from Q2 to Q4, and the method note gives the fragment's whole span with no remark.
10. **Some CSV files are refused for the wrong reason.** Three lines in Windows-1252, with a `£` in
    the title, get "That isn’t a small text or CSV file", as does UTF-16. Lines that end in a
    carriage return alone get "This needs a period with its year in full".
11. **A piece that supplies no period is counted.** With three quarters of 2019, and a separate
    fragment for August and September, the steps say "The series is in 2 pieces". The series has
    one, and there's no break to link.
12. **Very small values lose their digits in the CSV.** After a hyperinflation, with a late base
    year, early values are written as `0.000000`.
13. **A base year slows a large study.** With 240 releases of thirteen months, shown monthly, setting
    one took 4 s. With the table open, switching inflation on then took 7 s, as did the download.
    README.md gives 0.5 s for a change.
