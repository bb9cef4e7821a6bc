// The table, "How it adds up".
import test_tabs { BrowserTab, css, open_tab }
import ../file_steps { choose_file, enter_figure, tab_with }
import ../opened/sample_files {
  apr_jun_2023, apr_jun_2024, header, may_2024, oct_dec_2023, plain_file, rows_for, small_file,
  with_figure, without,
}
import ../page_readers { cards, changes, downloaded, table_column }
import ../plain_model { History, histories, number_in, sent_in }
import ../rules/places { District }
import ../sidama { Woreda }

with test_tabs

// The columns of visits and reports.

fn expect_columns_add_up(tab: BrowserTab) {
  for position in 4..=10 {
    var numbers = table_column(tab, position).map(number_in)
    total = numbers.pop() else panic("the ledger has rows")
    expect numbers.size >= 10 and numbers.sum(number => number else 0) == (total else 0)
  }
}

fn sent_from(start: Int, place: [History]) -> Int? {
  sent = [start, start + 1, start + 2].filter_map(month => sent_in(place, month))
  if sent.is_empty() { none } else { sent.sum() }
}

test "each district's reported totals are what it sent, and they add up to the region's" {
  tab = open_tab("/")
  var places = sidama.districts.map(district => histories(district))
  places.push(histories())
  expect table_column(tab, 4).map(number_in) == places.map(place => sent_from(9, place))
  expect table_column(tab, 5).map(number_in) == places.map(place => sent_from(21, place))
  expect_columns_add_up(tab)
}

test "the rows and their total both follow the quarter that's chosen" {
  district: District? = each(none, some(Woreda.boricha.district()))
  tab = open_tab("/?district={district?.id else ""}")
  for i, quarter in ["Jan–Mar 2026", "Apr–Jun 2026", "Jul–Sep 2026", "Oct–Dec 2026"] {
    tab.type("Quarter", quarter)
    expect table_column(tab, 4).map(number_in).last() == some(sent_from(3 * i, histories(district)))
    expect table_column(tab, 5).map(number_in).last()
      == some(sent_from(12 + 3 * i, histories(district)))
    expect_columns_add_up(tab)
  }
}

test "the region's estimates are in columns of their own" {
  everyone = histories()
  var missing = 0, in_gaps = 0, adjustment = 0
  for history in everyone {
    for month in 21..24 {
      if history.believed(month) is not none { continue }
      if history.sent[month] is some(typed) {
        adjustment += history.guess(month, everyone) - typed
      } else {
        missing += 1
        in_gaps += history.guess(month, everyone)
      }
    }
  }

  shown = open_tab("/").texts(css(".ledger .whole td")).filter_map(text => number_in(text))
  expect shown[3..] == [missing, in_gaps, adjustment, shown[1] + in_gaps + adjustment]
}

test "a district's facilities add up to it, and a silent one has no total" {
  tab = open_tab("/?district=boricha")
  place = histories(Woreda.boricha.district())
  expect table_column(tab, 5).map(number_in)[..place.size]
    == place.map(history => sent_from(21, [history]))
  reported = table_column(tab, 5)
  expect reported.has("No reports") and reported.has("0")
  expect_columns_add_up(tab)
}

// Wenancho Clinic sent nothing for October 2025, so its 756 visits are those of two months.
test "a report that's missing from the earlier quarter is counted, under its own heading" {
  tab = open_tab("/?district=boricha")
  expect tab.texts(css(".ledger tbody tr:nth-child(8) td"))[..7]
    == ["Wenancho Clinic", "Not called", "Not called", "756", "1,213", "1", "0"]
  expect tab.texts(css(".ledger th"))[5..7]
    == ["Reports missing, Oct–Dec 2025", "Reports missing, Oct–Dec 2026"]
}

test "a total that includes a likely typing error is marked" {
  tab = open_tab("/")
  marked = tab.texts(css(".ledger tr:has(td:nth-child(4) .diamond) td:first-child"))
  expect marked == ["Aleta Wendo", "All of Sidama"]
}

test "sorting leaves the total at the bottom" {
  tab = open_tab("/")
  tab.click("Reports missing, Oct–Dec 2026")
  expect table_column(tab, 1)[11..] == ["Aroresa", "All of Sidama"]
}

test "sorting keeps silent facilities apart from those that reported zero" {
  tab = open_tab("/?district=boricha")
  tab.click("Reported, Oct–Dec 2026")
  reported = tab.texts(css(".ledger tr:not(.whole) td:nth-child(5)"))
  expect reported[0] == "0" and reported[reported.size - 2..] == ["No reports", "No reports"]
}

test "the download has a row for every month of every facility in the place" {
  tab = open_tab("/?district=hula")
  lines = downloaded(tab)
  expect tab.downloads()[0].name == "invented-visits-hula.csv"
  expect lines.size == 1 + histories(Woreda.hula.district()).size * 24
  expect lines[1..].all(line => line.starts_with("Hula,"))
}

test "a download is named for its place, though a file's address has only the district's number" {
  tab = open_tab("/")
  tab.click("Download CSV")
  choose_file(tab, "plain.csv", plain_file())
  tab.type("Choose a district", "North")
  tab.click("Download CSV")
  expect tab.downloads().map(file => file.name)
    == ["invented-visits-sidama.csv", "visits-North.csv"]
  expect tab.address() == "/?file=1&district=1"
}

// Each row's two changes, and the switch that orders the rows by them.

const switch = "Biggest fall first"

fn mixed_fortunes() -> List<Text> {
  var lines = small_file()
  for (name, figure) in [("A", "150"), ("B", "0"), ("C", "270"), ("D", "360")] {
    lines = with_figure(lines, "North,{name}", apr_jun_2024, figure)
  }

  lines
}

fn north_of(lines: [Text]) -> BrowserTab {
  tab = tab_with(lines)
  tab.type("Choose a district", "North")
  tab
}

fn third_quarter() -> BrowserTab {
  tab = open_tab("/?scenario=5")
  tab.type("Quarter", "Jul–Sep 2026")
  tab
}

test "each district's two changes come straight after its name" {
  tab = third_quarter()
  expect tab.texts(css(".ledger th"))[..3]
    == ["District", "Change as reported", "Change, gaps estimated"]
  expect [0, 5, 7, 12].map(i => changes(tab)[i]) == [
    "Aleta Wendo: +4.8%, +1.9%",
    "Dale: −0.5%, +2.0%",
    "Hawassa Zuria: +44.3%, +3.3%",
    "All of Sidama: +5.8%, +3.0%",
  ]
  expect table_column(tab, 1)[..12] == sidama.districts.map(district => "{district.name}")
  expect tab.texts(css(".ledger tbody tr:nth-child(8) td"))[3..]
    == ["22,140", "31,942", "1", "0", "–", "≈−8,708", "≈23,234"]
}

test "the total's change is its own, and a row that reported zero has no baseline" {
  tab = north_of(with_figure(mixed_fortunes(), "North,A", apr_jun_2023, "0"))
  tab.click(switch)
  expect changes(tab) == [
    "B: −100.0%, −100.0%",
    "C: −10.0%, −10.0%",
    "D: −10.0%, −10.0%",
    "A: No baseline, No baseline",
    "All of North: −13.3%, −13.3%",
  ]
}

test "a facility that was silent in either quarter isn't taken to have reported zero" {
  tab = north_of(with_figure(small_file(), "North,A", each(apr_jun_2023, apr_jun_2024), ""))
  expect changes(tab)[..2] == ["A: Not called, Not called", "B: 0.0%, 0.0%"]
}

fn with_zeros_and_gaps_a_year_ago() -> List<Text> {
  with_figure(
    without(plain_file(), ["North,B", "North,C", "North,D"], oct_dec_2023),
    "North,A",
    oct_dec_2023,
    "0",
  )
}

test "a row that's short of reports isn't called, even if those that came are all zero" {
  tab = tab_with(with_zeros_and_gaps_a_year_ago())
  expect changes(tab) == ["North: Not called, Not called", "All of small: Not called, Not called"]
  tab.click("North: Too little data")
  expect changes(tab)[0] == "A: No baseline, No baseline"
  expect changes(tab).last() == "All of North: Not called, Not called"
}

test "a facility with one zero and two gaps a year ago isn't called" {
  tab = north_of(with_zeros_and_gaps_a_year_ago() + ["North,B,2023,10,0"])
  expect changes(tab)[1] == "B: Not called, Not called"
}

test "a facility with three zeros a year ago isn't called either, if it has a gap now" {
  tab = north_of(without(with_zeros_and_gaps_a_year_ago(), ["North,A"], [22]))
  expect changes(tab)[0] == "A: Not called, Not called"
}

test "a district's row is called just when its cards are, wherever the share is set" {
  tab = open_tab("/")
  expect changes(tab)[1] == "Arbegona: Not called, Not called"
  tab.type(css("#bar"), "60")
  row = changes(tab)[1]
  tab.type("Choose a district", "Arbegona")
  expect cards(tab)[0].ends_with("%") and row == "Arbegona: {cards(tab)[0]}, {cards(tab)[2]}"
  expect changes(tab).last() == "All of {row}"
  tab.type(css("#bar"), "65")
  expect changes(tab).last() == "All of Arbegona: Not called, Not called"
}

test "a change's heading sorts by its number, with the rows that have none last" {
  tab = north_of(with_figure(mixed_fortunes(), "North,C", apr_jun_2023, "0"))
  heading = each("Change as reported", "Change, gaps estimated")
  tab.click(heading)
  expect table_column(tab, 1) == ["B", "D", "A", "C", "All of North"]
  tab.click(heading)
  expect table_column(tab, 1) == ["A", "D", "B", "C", "All of North"]
}

test "the switch changes the table's order, and nothing else" {
  tab = third_quarter()
  rows = tab.texts(css(".ledger tbody tr"))
  (address, download, panels) =
    (tab.address(), downloaded(tab), tab.texts(css(".evidence, .context")))
  expect not tab.is_checked(switch)

  tab.click(switch)
  expect table_column(tab, 1) == [
    "Aleta Wendo", "Hula", "Dale", "Aroresa", "Shebedino", "Arbegona", "Hawassa Zuria",
    "Loka Abaya", "Wondo Genet", "Gorche", "Bensa", "Boricha", "All of Sidama",
  ]
  expect table_column(tab, 3)[..2] == ["+1.9%", "+1.9%"]
  expect tab.texts(css(".ledger tbody tr")).sorted() == rows.sorted()
  expect tab.address() == address and downloaded(tab) == download
  expect tab.texts(css(".evidence, .context")) == panels

  tab.click(switch)
  expect tab.texts(css(".ledger tbody tr")) == rows
}

test "the switch stays on in another district and quarter, until a reload" {
  tab = third_quarter()
  tab.click(switch)
  tab.type("Choose a district", "Boricha")
  tab.type("Quarter", "Oct–Dec 2026")
  expect tab.is_checked(switch)
  expect changes(tab)[..3] == [
    "Furuma Health Center: −1.1%, −1.1%",
    "Harela Health Center: 0.0%, 0.0%",
    "Burancho Clinic: +0.5%, +0.5%",
  ]
  expect changes(tab)[10..] == ["Morancho Clinic: +7.6%, +7.6%", "All of Boricha: +2.9%, +2.9%"]
  tab.reload()
  expect not tab.is_checked(switch)
}

test "a fall to zero comes first, ties keep their order, and Back leaves the switch on" {
  tab = north_of(mixed_fortunes())
  tab.click(switch)
  expect changes(tab) == [
    "B: −100.0%, −100.0%",
    "C: −10.0%, −10.0%",
    "D: −10.0%, −10.0%",
    "A: +50.0%, +50.0%",
    "All of North: −22.0%, −22.0%",
  ]
  tab.back()
  tab.back()
  expect table_column(tab, 1).last() == "All of Sidama" and tab.is_checked(switch)
}

test "the order goes by the change with gaps estimated, and follows an entry" {
  tab = tab_with(
    with_figure(without(small_file(), ["North,A"], [may_2024]), "South,A", apr_jun_2024, "980")
  )
  tab.click(switch)
  expect changes(tab) == ["South: −2.0%, −2.0%", "North: −3.3%, 0.0%", "All of small: −2.7%, −1.0%"]
  enter_figure(tab, "A, North", "May 2024", "0")
  expect changes(tab)
    == ["North: −3.3%, −3.3%", "South: −2.0%, −2.0%", "All of small: −2.7%, −2.7%"]
}

test "the order runs over all the pages, and starts at the first" {
  var lines: List<Text> = [header]
  for id in 1..=61 {
    lines += rows_for("East,F{id}", month => if id == 61 and month >= 12 { 50 } else { 100 })[..15]
  }

  tab = tab_with(lines)
  tab.type("Choose a district", "East")
  second_page = css("[aria-label='Pages of the table'] button", text: "2")
  if each(false, true) { tab.click(second_page) }
  tab.click(switch)
  expect changes(tab)[..2] == ["F61: −50.0%, −50.0%", "F1: 0.0%, 0.0%"]
  expect table_column(tab, 1)[1..] == List.filled_by(59, i => "F{i + 1}") + ["All of East"]
  tab.click(second_page)
  expect changes(tab) == ["F60: 0.0%, 0.0%", "All of East: −0.8%, −0.8%"]
}

test "the switch and a heading's sort each end the other" {
  tab = north_of(mixed_fortunes())
  tab.click("Reported, Apr–Jun 2024")
  tab.click(switch)
  expect table_column(tab, 1)[..4] == ["B", "C", "D", "A"] and tab.is_checked(switch)
  tab.click("Reported, Apr–Jun 2024")
  expect table_column(tab, 1)[..4] == ["B", "A", "C", "D"] and not tab.is_checked(switch)
}

// Layout.

test "no heading is squeezed onto a third line, which would break its quarter" {
  tab = open_tab("/")
  roomy = tab.bounding_box(css(".ledger thead")).height
  tab.resize(each(1000, 760, 360), 800)
  expect tab.bounding_box(css(".ledger thead")).height == roomy
}

test "the whole table fits a window that's 1,280 pixels wide, even beside a scroll bar" {
  set_time_limit(120s)
  tab = open_tab(each("/", "/?scenario=5&quarter=third"))
  tab.resize(1280 - 17, 800)
  expect not tab.overflows_horizontally(css(".ledger .pin-first"))
  for district in sidama.districts {
    tab.type("Choose a district", district.name)
    expect not tab.overflows_horizontally(css(".ledger .pin-first"))
  }
}

test "a phone shows a name and both its changes with no scrolling" {
  tab = open_tab("/?district=boricha")
  tab.resize(360, 740)
  frame = tab.bounding_box(css(".ledger .pin-first"))
  third = tab.bounding_box(css(".ledger .whole td:nth-child(3)"))
  expect tab.overflows_horizontally(css(".ledger .pin-first"))
  expect third.x + third.width <= frame.x + frame.width
}
