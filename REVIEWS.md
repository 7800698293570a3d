# Reviews

## 2027-01-09, of 67a7696

Four bugs were found: two in supplied links, and two in pasting. None was found in the arithmetic,
or in the change on a year earlier.

### What was tried

- About fifty odd pastes, odd numbers in a link's form, and names that look like formulas.
- Changing an entry and changing it back, unticking and removing, forms left open in two tabs, full
  storage, and sorting the table while inflation and the interval change.
- 515 random studies on the built page in Chromium, with revisions, holes, unticked fragments and
  inflation. Each of 1,382 presses of **Use** gave its row's total, each change in the CSV matched
  the CSV's own values, unticking and ticking again changed nothing, and no error was logged.
- 240 chained releases, 240 revisions of one original, and 4,800 months. The slowest step took 4 s.
- A search for a mix of periods that goes beyond "All together". The worst was by 0.02 of a point.

### Bugs

Each starts from an empty study, unless it says otherwise. A `/` is a new line in a paste.

**1. Making a fragment a revision, and changing it back, leaves its link on another fragment.**

- Input: paste A as `2008 100 / 2009 110 / 2010 120`, B as `2010 100 / 2011 104 / 2012 110`, and C
  as `2013 112 / 2014 115`. At the break, supply the link "They have the same base", from B to C.
  Edit B, make it a revision of A, and save. Edit B again, make it a revision of nothing, and save.
- Right: what it was before the two edits, "Prices rose 38.0% from 2008 to 2014", with +1.8% on a
  year earlier for 2013. The fragments are as they were, and she only ever said that B and C have
  one base.
- Seen: "Prices rose 15.0%", and −15.2% for 2013, with no warning. The list now has "Your link from
  “A” to “C”: both have the same base", which she never supplied. A link by a published factor moves
  in the same way, and the method note cites it as her assumption about A.

**2. A link's form that's left open saves its link into another study, where it joins new
fragments.**

- Input: open the example in two tabs. In the first, press **Supply a link** and choose "They have
  the same base". In the second, press **Start your own**. In the first, press **Link them**. In the
  second, paste Old as `2008 100 / 2009 150`, and New as `2012 100 / 2013 101`.
- Right: two pieces, with a break at 2012. SPEC.md says that fragments with no overlap stay separate
  unless she supplies a link, and hers was for two fragments of the example.
- Seen: the form, now titled "Link “” to “”", is accepted. Old and New are joined as soon as they're
  pasted, and the headline is "Prices rose 1.0% from 2008 to 2013". The method note says that it's
  "on the supplied assumption that both have the same base".

**3. Monthly dates with empty cells are read as complete quarters.**

- Input: `2018-01-01,100 / 2018-02-01, / 2018-03-01, / 2018-04-01,103 / 2018-05-01, / 2018-06-01,`
- Right: two monthly figures, so both quarters are marked incomplete, as SPEC.md asks, and there's
  no quarterly trend. The dates are a month apart, and README.md only reads dates as quarters if
  they're all a quarter apart. The page gives this answer if the empty cells hold `..`.
- Seen: the preview says "2 quarterly figures, 2018 Q1 to 2018 Q2", and names nothing as missing or
  skipped. The CSV calls both `complete`, and the headline is "Prices rose 3.0% from 2018 Q1 to
  2018 Q2".

**4. A short table below another is read under the first one's headings.**

- Input: `Year Q1 Q2 Q3 Q4 / 2018 100 101 102 103 / Year Jan Feb Mar / 2019 104 105 106`
- Right: it's refused. The last three figures are headed as months, and README.md says that what
  could be misread is refused, as is a fragment with two intervals.
- Seen: January, February and March become 2019 Q1, Q2 and Q3, each `complete`, and the headline is
  "Prices rose 6.0% from 2018 Q1 to 2019 Q3". The preview says "7 quarterly figures" and "Skipped as
  text: line 3". In the same way, `Annual average / 2019 105` below the first table is read as
  2019 Q1, and a second table headed `Year Q2 Q3` is read as Q1 and Q2.

### For the owner to decide

Each of these was seen, looks deliberate, and could hurt a user.

1. **A revision on a slightly different base gives a false fall.** With A as `2008 100 / 2009 102 /
   2010 105`, and its revision as `2010 100 / 2011 102`, 2010 is −2.0% on a year earlier, though
   prices fell in neither edition. The editor only warns of a difference of more than 8%.
2. **A new link deletes an earlier one between the same two fragments, without asking.** Untick the
   revision that has a link's period, supply another link at the break, and tick it again. The first
   link and its source are gone, and in one study the headline went from 15.6% to 10.3%.
3. **Removing an unticked original can change the series.** Its link passes to the revision that has
   its period even if that's unticked too, and so stops working. The page lists it as not in use.
4. **Some periods that could be misread are accepted,** and only the preview shows how. Quarters
   written as `2019-1` to `2019-4` become January to April. Half-years dated `2019-01-01` and
   `2019-07-01` become a complete Q1 and Q3. Figures for 31 December become whole years.
5. **A dot is a decimal point even beside decimal commas.** `2018 998,5 / 2019 1.002` is read as a
   fall of 99.9%, with no remark.
6. **A blank that's lost from a table's last row** puts the later figures a period early. The
   preview doesn't say that the row was short.
7. **A date of publication counts from its start,** so a final edition dated `2010` loses to one
   dated `Mar 2010`, even if it was pasted later.
8. **An incomplete period is deflated by a coarser index's whole figure.** With a yearly inflation
   index, a year that has only Q1 is divided by all of that year's prices. It's marked incomplete,
   but the method note says "over the same months".
9. **The table and the CSV round a half differently.** From 80 to 81 is `1.250000` in the CSV and
   +1.2% in the table, where a spreadsheet would show 1.3%.
10. **Saving the inflation index overwrites another tab's change to it,** without the warning that a
    fragment's editor gives. Only Undo in the tab that saved last brings it back.
