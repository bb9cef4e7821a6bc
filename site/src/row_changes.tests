// Each row's change in "How it adds up".
import test_tabs { BrowserTab, css, open_tab }
import ./file_steps { cards, tab_with }
import ./opened/small_file { small_file, with_line }
import ./sidama

with test_tabs

fn column(tab: BrowserTab, position: Int) -> List<Text> {
  tab.texts(css(".ledger tbody td:nth-child({position})"))
}

// Returns each row's name and its two changes.
fn changes(tab: BrowserTab) -> List<Text> {
  (names, reported, estimated) = (column(tab, 1), column(tab, 2), column(tab, 3))
  List.filled_by(names.size, i => "{names[i]}: {reported[i]}, {estimated[i]}")
}

// Sets a facility's figure for April, May and June.
fn with_quarter(lines: [Text], facility: Str, year: Int, figure: Str) -> List<Text> {
  var changed: List<Text> = lines
  for month in 4..=6 {
    start = "{facility},{year},{month},"
    changed = with_line(changed, start, "{start}{figure}")
  }

  changed
}

fn mixed_fortunes() -> List<Text> {
  var lines = small_file()
  for (name, figure) in [("A", "150"), ("B", "0"), ("C", "270"), ("D", "360")] {
    lines = with_quarter(lines, "North,{name}", 2024, figure)
  }

  lines
}

fn north_of(lines: [Text]) -> BrowserTab {
  tab = tab_with(lines)
  tab.type("Choose a district", "North")
  tab
}

fn third_quarter() -> BrowserTab {
  tab = open_tab("/?scenario=5")
  tab.type("Quarter", "Jul–Sep 2026")
  tab
}

test "each district's two changes come straight after its name" {
  tab = third_quarter()
  expect tab.texts(css(".ledger th"))[..3]
    == ["District", "Change as reported", "Change, gaps estimated"]
  expect [0, 5, 7, 12].map(i => changes(tab)[i]) == [
    "Aleta Wendo: +4.8%, +1.9%",
    "Dale: −0.5%, +2.0%",
    "Hawassa Zuria: +44.3%, +3.3%",
    "All of Sidama: +5.8%, +3.0%",
  ]
  expect column(tab, 1)[..12] == sidama.districts.map(district => "{district.label}")
  expect tab.texts(css(".ledger tbody tr:nth-child(8) td"))[3..]
    == ["22,140", "31,942", "1", "0", "–", "≈−8,708", "≈23,234"]
}

test "the total's change is its own, and a row that reported zero has no baseline" {
  expect changes(north_of(with_quarter(mixed_fortunes(), "North,A", 2023, "0"))) == [
    "A: No baseline, No baseline",
    "B: −100.0%, −100.0%",
    "C: −10.0%, −10.0%",
    "D: −10.0%, −10.0%",
    "All of North: −13.3%, −13.3%",
  ]
}

test "a facility that was silent in either quarter isn't taken to have reported zero" {
  tab = north_of(with_quarter(small_file(), "North,A", each(2023, 2024), ""))
  expect changes(tab)[..2] == ["A: Not called, Not called", "B: 0.0%, 0.0%"]
}

test "a district's row is called just when its cards are, wherever the share is set" {
  tab = open_tab("/")
  expect changes(tab)[1] == "Arbegona: Not called, Not called"
  tab.type(css("#bar"), "60")
  row = changes(tab)[1]
  tab.type("Choose a district", "Arbegona")
  expect cards(tab)[0].ends_with("%") and row == "Arbegona: {cards(tab)[0]}, {cards(tab)[2]}"
  expect changes(tab).last() == "All of {row}"
  tab.type(css("#bar"), "65")
  expect changes(tab).last() == "All of Arbegona: Not called, Not called"
}

test "a change's heading sorts by its number, with the rows that have none last" {
  tab = north_of(with_quarter(mixed_fortunes(), "North,C", 2023, "0"))
  heading = each("Change as reported", "Change, gaps estimated")
  tab.click(heading)
  expect column(tab, 1) == ["B", "D", "A", "C", "All of North"]
  tab.click(heading)
  expect column(tab, 1) == ["A", "D", "B", "C", "All of North"]
}
