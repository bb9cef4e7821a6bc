import test_tabs { BrowserTab, css, open_tab, role }
import ./file_steps { choose_file, tab_with, tab_with_an_entry }
import ./opened/sample_files {
  may_2024, oct_dec_2024, plain_file, row_for, rows_for, small_file, with_a_gap, with_figure,
  with_four_bad_rows, without,
}
import ./page_readers { cards, downloaded, listed_entries, month_shares, warns_of }

with test_tabs

test "a scenario's download opens on the same figures, whatever its estimates say" {
  tab = open_tab("/?scenario=5")
  var lines = downloaded(tab)
  if each(false, true) {
    for edit line in lines[1..] { line = "{line.split(',').list()[..6].join(",")},1,1" }
  }

  choose_file(tab, "mine.csv", lines)
  expect tab.title() == "mine · Trends With Missing Reports" and tab.value("Quarter") == "fourth"
  expect cards(tab) == ["−14.5%", "+0.6%", "−1.9%"]
  expect warns_of(tab, "24 silent facilities", "≈44,728")
  expect tab.texts(css(".ledger .whole td"))[..5]
    == ["All of mine", "−14.5%", "−1.9%", "338,835", "289,744"]
}

test "the small file shows just its own months and years" {
  tab = tab_with(small_file())
  expect tab.texts(css("[aria-label=Quarter] option")) == ["Apr–Jun 2024"]
  expect tab.has_text(css(".question"), "against Apr–Jun 2023")
  expect cards(tab) == ["0.0%", "0.0%", "0.0%"]
  expect tab.texts(css(".ledger .whole td"))[3..5] == ["6,000", "6,000"]
  expect tab.is_visible("5 of 5 facilities have a clean record")
  expect tab.count(css(".square")) == 3 * 18 and tab.count(css(".square.shade-complete")) == 3 * 18
  expect tab.count(css(".month")) == 18 and tab.count(css(".month.thin")) == 0
  expect tab.texts(css("[role=grid] thead b, .month-name b")) == ["2023", "2024", "2023", "2024"]
  expect not tab.screen().contains("2025") and not tab.screen().contains("2026")
  expect downloaded(tab).size == 91 and tab.downloads()[0].name == "visits-small.csv"
}

test "an absent row and an empty figure are missing reports, and zeros are a real fall" {
  tab = tab_with(with_figure(with_a_gap(), "North,C", [17], ""))
  tab.click("North: Missing reports")
  expect cards(tab) == ["−20.0%", "0.0%", "0.0%"] and warns_of(tab, "1 silent facility", "≈600")

  choose_file(tab, "zeros.csv", with_figure(small_file(), "North,C", [may_2024, 17], "0"))
  tab.click("North: Real fall")
  expect cards(tab) == ["−20.0%", "−20.0%", "−20.0%"] and tab.count(css(".silence")) == 0
}

test "facilities with no first year take their usual volumes from the second, or from the others" {
  tab = tab_with(small_file() + [" south ,E,2024,4,50", "South,F,2024,4,"])
  expect tab.texts(css(".tile b")) == ["North", "South"]
  tab.type("Choose a district", "South")
  expect cards(tab) == ["+1.7%", "0.0%", "0.0%"] and warns_of(tab, "2 silent facilities", "≈850")
  tab.click("May 2024: 76%")
  expect tab.texts(css(".ranking b")) == ["F", "E"] and tab.texts(css(".stake")) == ["≈250", "≈50"]
  expect tab.texts(css(".ranking small"))
    == ["15 months silent · usually 250", "1 month silent · usually 50"]
}

test "a facility with no figures takes the median usual volume, which a dormant one is part of" {
  blank = plain_file() + List.filled_by(24, month => row_for("North,N", month, ""))
  tab = tab_with(blank)
  expect month_shares(tab) == List.filled(6, "80%") and warns_of(tab, "1 silent facility", "≈750")

  choose_file(
    tab,
    "closed.csv",
    blank + rows_for("North,H", month => if month < 2 { 3000 } else { 0 }),
  )
  expect month_shares(tab) == List.filled(6, "76%") and warns_of(tab, "1 silent facility", "≈900")
}

test "an estimate starts from the usual volume, and not from the facility's latest months" {
  shrunk = with_figure(plain_file(), "North,C", List.filled_by(9, i => 12 + i), "100")
  tab = tab_with(without(shrunk, ["North,C"], oct_dec_2024))
  expect cards(tab) == ["−30.0%", "0.0%", "0.0%"] and warns_of(tab, "1 silent facility", "≈900")
}

test "spaces inside a name make another facility, but capitals and spaces around it don't" {
  (in_2024, share, clean) =
    each(("Hill  Clinic", "71%", "3 of 5"), (" hill clinic ", "100%", "4 of 4"))
  tab = tab_with(plain_file().map(line => {
    line.replace("D,2023", "Hill Clinic,2023").replace("D,2024", "{in_2024},2024")
  }))

  expect month_shares(tab) == List.filled(6, "{share}")
  expect tab.is_visible("{clean} facilities have a clean record")
}

test "a refused file gets its reasons, and what was on show stays" {
  tab = if each(true, false) { open_tab("/?scenario=5&wait=2") } else { tab_with(small_file()) }
  before = (tab.texts(css("main")), tab.address())
  choose_file(tab, "bad.csv", with_four_bad_rows())
  expect tab.texts(css(".refusal h2")) == ["bad.csv wasn’t opened"]
  expect tab.texts(css(".refusal li b")) == ["Line 3:", "Line 4:", "Line 5:", "Line 92:"]

  choose_file(tab, "bad.csv", small_file() + ["North,A,2022,12,100"])
  expect tab.texts(css(".refusal li b")) == ["Line 92:"]
  choose_file(tab, "bad.csv", small_file().map(line => Text(line.cut_last(',').0)))
  expect tab.has_text(role(:alert), "no column named reported")
  choose_file(
    tab,
    "bad.csv",
    small_file().filter(line => not [6, 7, 8].any(month => line.contains("2024,{month}"))),
  )
  expect tab.has_text(role(:alert), "no quarter to compare")
  tab.add_file("latin.csv", "text/csv", concat([
    small_file().join("\n"),
    "\nNorth,Caf",
    [0xe9],
    ",2024,4,5",
  ]))
  tab.type(css("input[type=file]"), "latin.csv")
  expect tab.has_text(role(:alert), "can’t be read as UTF-8")
  expect (tab.texts(css("main")), tab.address()) == before

  choose_file(tab, "good.csv", small_file())
  expect tab.count(css(".refusal")) == 0
}

// The plain file with a status column, which is empty but for C's last quarter.
fn with_status(figure: Str, status: Str) -> List<Text> {
  var lines = plain_file().map(line => "{line},")
  lines[0].add("status")
  with_figure(lines, "North,C", oct_dec_2024, "{figure},{status}")
}

test "a zero that's said to be missing is refused, and what was on show stays" {
  tab = tab_with(small_file())
  before = (tab.texts(css("main")), tab.address())
  choose_file(tab, "filled.csv", with_status("0", " Missing"))
  expect tab.texts(css(".refusal li")) == [71, 72, 73].map(line => {
    "Line {line}: The figure is 0, but the status is “missing”. Empty the figure if the report is missing, or the status if the zero is real."
  })

  expect (tab.texts(css("main")), tab.address()) == before
}

test "a row that says missing is taken with no figure or a late one, and so is a plain zero" {
  (figure, status, changes) = each(
    ("", " Missing", "−30.0% 0.0% 0.0%"),
    ("270", " Missing", "−3.0% −3.0% −3.0%"),
    ("0", "", "−30.0% −30.0% −30.0%"),
  )
  expect cards(tab_with(with_status(figure, status))).join(" ") == changes
}

test "a refusal gives the first ten bad rows, and how many more there are" {
  (count, ending) =
    each((10, "Dismiss"), (11, "And 1 more bad row."), (90, "And 80 more bad rows."))
  var lines = small_file()
  for edit line in lines[1..=count] { line.add("x") }
  tab = tab_with(lines)
  expect tab.texts(css(".refusal li b")) == List.filled_by(10, i => "Line {i + 2}:")
  expect tab.texts(css(".refusal ul + *")) == [ending]
  tab.click("Dismiss")
  expect tab.count(css(".refusal")) == 0
}

test "a file shows nothing invented, and leaves the scenario as it was" {
  tab = open_tab("/?scenario=1&district=hula&quarter=third&require=80&wait=2")
  tab.click("Reveal what really happened")
  before = (tab.texts(css("main")), tab.address())
  choose_file(tab, "small.csv", without(small_file(), ["North,A"], [may_2024]))
  expect tab.value(css("#bar")) == "80" and tab.count(css(".series-truth, #wait")) == 0
  tab.type(css("#bar"), "55")
  expect tab.address() == "/?file=1&require=55"
  tab.click("May 2024: 95%")
  shown = tab.screen().lower_ascii()
  expect not ["invent", "pretend", "scenario", "sidama", "really"].any(word => shown.contains(word))
  tab.click("Close")
  if each(true, false) { tab.click("Close file") } else { tab.back() }
  expect (tab.texts(css("main")), tab.address()) == before
}

test "a file, a district and a facility may share a name" {
  tab = open_tab("/")
  choose_file(tab, "A.csv", small_file().map(line => line.replace("North", "A")))
  expect tab.texts(css("[role=grid] tbody th")) == ["A", "A", "South"]
  tab.click("A: No clear fall")
  expect tab.texts(css("[role=grid] tbody th")) == ["A", "A", "B", "C", "D"]
}

fn try_to_leave(tab: BrowserTab, way: Str) {
  if way == "Open a file" { choose_file(tab, "next.csv", with_a_gap()) } else { tab.click(way) }
}

test "the page asks before entries are lost, and keeps them unless it's told to go on" {
  (way, accept) = each(
    ("Close file", "Discard and close"),
    ("Open a file", "Discard and open"),
    ("Start over", "Take back all"),
  )
  tab = tab_with_an_entry()
  before = tab.texts(css("main"))
  try_to_leave(tab, way)
  expect tab.has_text(css("dialog"), "You’ll lose 1 entry.")
  tab.click("Cancel")

  // The pointer is left over the chart, where it would show a readout.
  tab.hover(css("h1"))
  expect tab.texts(css("main")) == before

  try_to_leave(tab, way)
  tab.click(accept)
  expect listed_entries(tab).is_empty() and not downloaded(tab).any(line => line.contains("phone"))
  tab.reload()
  expect tab.browser_messages().is_empty()
}

test "a file that's refused asks nothing, and loses no entry" {
  tab = tab_with_an_entry()
  choose_file(tab, "bad.csv", with_four_bad_rows())
  expect tab.count(css("dialog")) == 0 and listed_entries(tab).size == 1
}

test "a district that the file doesn't have is ignored" {
  tab = open_tab("/?file=1&district=3")
  choose_file(tab, "small.csv", small_file())
  tab.back()
  expect tab.title() == "small · Trends With Missing Reports"
}

test "random clicking and typing doesn't break the page while a file is open" {
  set_time_limit(120s)
  tab = tab_with_an_entry()
  if each(true, false) { tab.click("May 2024: 100%") }
  tab.run_random_steps(40)
}
