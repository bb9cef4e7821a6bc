# Reviews

Each review describes the page as it was then. Since these two, the bug and cases 1, 2, 3, 5, 10 and 13
have been mended, and README.md has the new rules. The owner has left the other cases as they are.

## 2027-01-08, at c99a949

One small bug. No wrong sum, lost entry, panic or slow case was found.

### What was tried

All of it was on the built page, in desktop Chromium.

- About 150 random files, with gaps, zeros, typing errors, ties and odd names, against a new model
  written from README.md. Every table row, card and warning agreed, with "Biggest fall first" on, and
  again after each file was downloaded and reopened.
- About 45 awkward files: other line endings and encodings, stray quotes, odd figures and years, a file
  cut short, one given twice, and 10,000 facilities. Each was read or refused as README.md says.
- 1,000 facilities, in sixty districts and in one. They open in about a second, and the switch keeps
  each row once and in order over all 17 pages.
- Entries through Back, Forward, a reload, a refused file and the same file again. Senseless addresses.
- A sort by each heading, the table at 1,280 pixels in six scenarios, and a window 360 pixels wide.

### Bug

**After a reload with a file on show, Back loses the scenario's quarter, and gives it the file's
required share.** Any file will do, such as TICKET.md's small file.

| Input | Right answer | What the page did |
|-|-|-|
| Go to `/?scenario=5&quarter=third`, open the file, reload, and go Back. | Jul–Sep 2026 and "There's no clear fall", with +5.8%, +3.1% and +3.0%. | Oct–Dec 2026 and "The fall seems to come mainly from missing reports", with −14.5%, +0.6% and −1.9%. The address became `/?scenario=5`. |
| Go to `/?scenario=5`, open the file, require 90%, reload, and go Back. | 70% required, with −14.5%, +0.6% and −1.9%. | 90% required, and "Too little has been reported to call a trend". The address became `/?scenario=5&require=90`. |

README.md says that a scenario's address always opens on the same figures and verdict, that Back loses
no setting, and that a file has its own required share. Without the reload, both give the right answer.

### For the owner to decide

These follow the written rules, but could mislead an analyst. The worst is first. Each file runs from
January 2023 to December 2024, and compares Oct–Dec with 70% required. *North* has A, B, C and D, which
report 100, 200, 300 and 400 a month.

1. **Facilities that only ever report zero can get a trend called.** A district's hospital reports
   1,000 a month and is silent in Oct–Dec 2024, and its clinic reports 50. Another district has three
   facilities of 1,000. The verdict is "Too little", at 4%. Now give the first district three facilities
   that report 0 throughout. Each takes a usual volume of 1,000, so the verdict becomes "Missing
   reports", with the silence warning, and the clinic's 0.0% is shown as having 75% of the usual volume
   behind it. Should a facility that has only reported zeros count toward either share?
2. **A real collapse is called a typing error, with no warning.** In North, C reports 60 in each of
   Oct–Dec 2024. Visits fell 24.0%, but the page says "The fall seems to come mainly from mistyped
   figures", and estimates 0.0%. Should several low months in a row be believed, or get a warning?
3. **One part-month can set a new facility's usual volume.** Add E to North, with zeros until it opens,
   as README.md advises, 20 in December 2023, and 200 a month in 2024. D drops to 200 for 2024. Every
   report is in and right, and visits fell 0.7%. But all of E's 2024 is doubted, and the page says "The
   reports are hiding a fall", of 18.5%. Should a usual volume need more than one or two months?
4. **"Biggest fall first" can put the biggest fall last.** In the file of 2, C fell 80%, says "Not
   called", and comes after three rows of 0.0%. One missing report does the same to any facility.
   TICKET.md gives such rows a change, and README.md departs from it on purpose, to keep SPEC.md's rule
   on too little volume. Which should win?
5. **"No baseline" can stand for missing reports.** A district's hospital is silent in Oct–Dec 2023,
   when its one other facility reports zeros. Its row says "No baseline", while its tile says "Too
   little data". Should the row say "Not called" if any earlier report is missing?
6. **A space inside a name makes another facility.** "Hill Clinic" in 2023 and "Hill  Clinic", with two
   spaces, in 2024 become two facilities. Each gets estimates for the other's year.

README.md names these three gaps, and each can happen:

7. **A closure just under 5% gets no warning.** A falls from 950 to 904 a month, and B, at 49, closes
   and goes silent. Visits fell 9.5%, and the page blames missing reports, with no condition.
8. **Absent rows before a facility opened can make up a fall.** Add E to North with 300 a month in 2024
   and nothing for 2023, and let D report 101 in Oct–Dec 2024. Visits rose 0.1%, but the page says "The
   reports are hiding a fall", of 23.0%. Gaps in the earlier quarter never get a warning.
9. **A reload can lose another scenario's calls.** In scenario 5, choose Aleta Wendo, phone a facility,
   and wait 2 weeks. Invent another, reload, and jump two steps Back at once. The call and the wait are
   gone, and Forward doesn't bring them back.

## 2027-01-08, a second look, at ef28e7a

No new bug. The one above is still there, and seven more cases are for the owner.

### What was tried

It was on the built page, in headless Chromium, apart from the sweep of scenarios. No real phone,
printer or other browser was tried.

- 40 random files, most covering less than two years, with 111 entries, against a new model. The
  chart's readouts and lines, the grid's marks, and the gap list's order and stakes all agreed.
- Scenarios 1 to 300, in every place and quarter, after 0, 3 and 10 weeks, against what really happened.
  Of 45,427 called verdicts, 1,650 were out by five points or more, and each of those had the warning.
  An address accepts a call about any of their missing or doubted figures.
- Double clicks on "Take back", "Phone" and "Discard and close", a held Enter, and a slider dragged to
  and fro for nine seconds. Each press acted once, and the address caught up.
- 660 random steps among files and scenarios, with Back and Forward while dialogs were open. No entry
  was lost, and nothing was mixed. Leaving the site and coming back left no control out of step.
- 900 names made of quotes, line breaks and formula signs, downloaded and reopened unchanged.
- 200 extra columns, which open in 6 seconds; a million blank rows, in 2; a stray quote in each of
  24,000 rows, refused at once; and 40,000 facilities, refused in 11.
- The Tab order, touch at 390 by 800 and 740 by 300, a width of 900, dark mode and forced colors.

### For the owner to decide

These follow the written rules too, and their numbers go on from those above. The worst is first.
Unless a case says otherwise, its file is *North*, as above, comparing Oct–Dec with 70% required.

10. **A row that says "missing" can count as a reported zero.** Add a status column, and give C the
    figure 0 and the status `missing` for Oct–Dec 2024, as when a spreadsheet's blanks have been filled
    with zeros. The page says "The fall is real", of 30.0%, with 100% covered and no warning. With those
    figures blank, it blames missing reports and estimates 0.0%. README.md says that this status is
    ignored, but the page's own download uses it, and SPEC.md says that a missing report is never a
    zero. Should a row with that status and a figure be refused?
11. **A "Total" row counts as a facility, and turns a gap into a real fall.** Leave out D's Oct–Dec
    2024. The verdict is "Too little", at 60%. Now add rows for a facility named Total, with each
    month's sum of the reports. Every total doubles, 80% is covered, and the headline begins "The fall
    is real", with 20.0% estimated, though no real facility's figure fell. The only warning is that D may
    have closed. Should such a row be refused, or get a warning of its own?
12. **An estimate ignores the facility's own latest months.** C reports 100 a month in Jan–Sep 2024,
    and stays open at that level, but is silent in Oct–Dec. Visits fell 20.0%. The page estimates 300 a
    month and 0.0%, and blames missing reports "if silent facilities stayed open", which C did. It errs
    the other way too. Move 200 visits a month from D to C for 2024, with C silent in Oct–Dec. Visits
    are unchanged, and the headline begins "The fall is real", with 20.0% estimated. Should recent months
    count, or the warning say that it assumes last year's level?
13. **A closed hospital's zeros can get a trend called.** Leave out Oct–Dec 2024 for B, C and D. The
    verdict is "Too little", at 10%. Add a hospital that reports 3,000 in January and February 2023,
    and 0 from then on. Now 77% is covered, and the page blames missing reports and calls 0.0%, on A's
    reports alone. The zeros that README.md advises before an opening do the same for the earlier
    quarter. Unlike in 1, this facility has working months. Should it count while it's closed?
14. **A slip in "Enter figure" is believed without a question.** Leave out B's November 2023, and enter
    2000 for it in place of 200. "There's no clear fall" becomes "The fall is real", of 37.5%, and
    nothing marks the figure, which would be doubted in a file. Should the form ask first?
15. **One early report takes away the check by steady facilities.** End the file in September 2024, and
    compare Jul–Sep. C reports 200 a month in 2024, and misses August. The verdict is "The evidence
    points both ways". Add one row, A's October 2024. The others now have a gap after the quarter, so
    their share is lost, and the headline begins "The fall is real". A file that holds only the two
    compared quarters never has that check. Should months outside the comparison count?
16. **Each download and reopening lengthens the name.** That's the way to keep entries, and after two
    rounds clinics.csv is shown as "visits-visits-clinics". On the 34th round the name was too long,
    and headless Chromium saved nothing, with no word from the page. A browser with a window may ask
    for another name. Should the prefix be added only once?
