# Reviews

## 2027-01-08, at c99a949

One small bug. No wrong sum, lost entry, panic or slow case was found.

### What was tried

All of it was on the built page, in desktop Chromium.

- About 150 random files, with gaps, zeros, typing errors, ties and odd names, against a new model
  written from README.md. Every table row, card and warning agreed, with "Biggest fall first" on, and
  again after each file was downloaded and reopened.
- About 45 awkward files: other line endings and encodings, stray quotes, odd figures and years, a file
  cut short, one given twice, and 10,000 facilities. Each was read or refused as README.md says.
- 1,000 facilities, in sixty districts and in one. They open in about a second, and the switch keeps
  each row once and in order over all 17 pages.
- Entries through Back, Forward, a reload, a refused file and the same file again. Senseless addresses.
- A sort by each heading, the table at 1,280 pixels in six scenarios, and a window 360 pixels wide.

### Bug

**After a reload with a file on show, Back loses the scenario's quarter, and gives it the file's
required share.** Any file will do, such as TICKET.md's small file.

| Input | Right answer | What the page did |
|-|-|-|
| Go to `/?scenario=5&quarter=third`, open the file, reload, and go Back. | Jul–Sep 2026 and "There's no clear fall", with +5.8%, +3.1% and +3.0%. | Oct–Dec 2026 and "The fall seems to come mainly from missing reports", with −14.5%, +0.6% and −1.9%. The address became `/?scenario=5`. |
| Go to `/?scenario=5`, open the file, require 90%, reload, and go Back. | 70% required, with −14.5%, +0.6% and −1.9%. | 90% required, and "Too little has been reported to call a trend". The address became `/?scenario=5&require=90`. |

README.md says that a scenario's address always opens on the same figures and verdict, that Back loses
no setting, and that a file has its own required share. Without the reload, both give the right answer.

### For the owner to decide

These follow the written rules, but could mislead an analyst. The worst is first. Each file runs from
January 2023 to December 2024, and compares Oct–Dec with 70% required. *North* has A, B, C and D, which
report 100, 200, 300 and 400 a month.

1. **Facilities that only ever report zero can get a trend called.** A district's hospital reports
   1,000 a month and is silent in Oct–Dec 2024, and its clinic reports 50. Another district has three
   facilities of 1,000. The verdict is "Too little", at 4%. Now give the first district three facilities
   that report 0 throughout. Each takes a usual volume of 1,000, so the verdict becomes "Missing
   reports", with the silence warning, and the clinic's 0.0% is shown as having 75% of the usual volume
   behind it. Should a facility that has only reported zeros count toward either share?
2. **A real collapse is called a typing error, with no warning.** In North, C reports 60 in each of
   Oct–Dec 2024. Visits fell 24.0%, but the page says "The fall seems to come mainly from mistyped
   figures", and estimates 0.0%. Should several low months in a row be believed, or get a warning?
3. **One part-month can set a new facility's usual volume.** Add E to North, with zeros until it opens,
   as README.md advises, 20 in December 2023, and 200 a month in 2024. D drops to 200 for 2024. Every
   report is in and right, and visits fell 0.7%. But all of E's 2024 is doubted, and the page says "The
   reports are hiding a fall", of 18.5%. Should a usual volume need more than one or two months?
4. **"Biggest fall first" can put the biggest fall last.** In the file of 2, C fell 80%, says "Not
   called", and comes after three rows of 0.0%. One missing report does the same to any facility.
   TICKET.md gives such rows a change, and README.md departs from it on purpose, to keep SPEC.md's rule
   on too little volume. Which should win?
5. **"No baseline" can stand for missing reports.** A district's hospital is silent in Oct–Dec 2023,
   when its one other facility reports zeros. Its row says "No baseline", while its tile says "Too
   little data". Should the row say "Not called" if any earlier report is missing?
6. **A space inside a name makes another facility.** "Hill Clinic" in 2023 and "Hill  Clinic", with two
   spaces, in 2024 become two facilities. Each gets estimates for the other's year.

README.md names these three gaps, and each can happen:

7. **A closure just under 5% gets no warning.** A falls from 950 to 904 a month, and B, at 49, closes
   and goes silent. Visits fell 9.5%, and the page blames missing reports, with no condition.
8. **Absent rows before a facility opened can make up a fall.** Add E to North with 300 a month in 2024
   and nothing for 2023, and let D report 101 in Oct–Dec 2024. Visits rose 0.1%, but the page says "The
   reports are hiding a fall", of 23.0%. Gaps in the earlier quarter never get a warning.
9. **A reload can lose another scenario's calls.** In scenario 5, choose Aleta Wendo, phone a facility,
   and wait 2 weeks. Invent another, reload, and jump two steps Back at once. The call and the wait are
   gone, and Forward doesn't bring them back.
