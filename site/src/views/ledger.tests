import test_tabs { BrowserTab, css, open_tab }
import ../page_readers { downloaded, table_column }
import ../plain_model { History, histories, number_in, sent_in }
import ../rules/places { District }

import ../sidama { Woreda }

with test_tabs

fn expect_columns_add_up(tab: BrowserTab) {
  for position in 4..=10 {
    var numbers = table_column(tab, position).map(number_in)
    total = numbers.pop() else panic("the ledger has rows")
    expect numbers.size >= 10 and numbers.sum(number => number else 0) == (total else 0)
  }
}

fn sent_from(start: Int, place: [History]) -> Int? {
  sent = [start, start + 1, start + 2].filter_map(month => sent_in(place, month))
  if sent.is_empty() { none } else { sent.sum() }
}

test "each district's reported totals are what it sent, and they add up to the region's" {
  tab = open_tab("/")
  var places = sidama.districts.map(district => histories(district))
  places.push(histories())
  expect table_column(tab, 4).map(number_in) == places.map(place => sent_from(9, place))
  expect table_column(tab, 5).map(number_in) == places.map(place => sent_from(21, place))
  expect_columns_add_up(tab)
}

test "the rows and their total both follow the quarter that's chosen" {
  district: District? = each(none, some(Woreda.boricha.district()))
  tab = open_tab("/?district={district?.name else ""}")
  for i, quarter in ["Jan–Mar 2026", "Apr–Jun 2026", "Jul–Sep 2026", "Oct–Dec 2026"] {
    tab.type("Quarter", quarter)
    expect table_column(tab, 4).map(number_in).last() == some(sent_from(3 * i, histories(district)))
    expect table_column(tab, 5).map(number_in).last()
      == some(sent_from(12 + 3 * i, histories(district)))
    expect_columns_add_up(tab)
  }
}

test "the region's estimates are in columns of their own" {
  everyone = histories()
  var missing = 0, in_gaps = 0, adjustment = 0
  for history in everyone {
    for month in 21..24 {
      if history.believed(month) is not none { continue }
      if history.sent[month] is some(typed) {
        adjustment += history.guess(month, everyone) - typed
      } else {
        missing += 1
        in_gaps += history.guess(month, everyone)
      }
    }
  }

  shown = open_tab("/").texts(css(".ledger .whole td")).filter_map(text => number_in(text))
  expect shown[3..] == [missing, in_gaps, adjustment, shown[1] + in_gaps + adjustment]
}

test "a district's facilities add up to it, and a silent one has no total" {
  tab = open_tab("/?district=boricha")
  place = histories(Woreda.boricha.district())
  expect table_column(tab, 5).map(number_in)[..place.size]
    == place.map(history => sent_from(21, [history]))
  reported = table_column(tab, 5)
  expect reported.has("No reports") and reported.has("0")
  expect_columns_add_up(tab)
}

// Wenancho Clinic sent nothing for October 2025, so its 756 visits are those of two months.
test "a report that's missing from the earlier quarter is counted, under its own heading" {
  tab = open_tab("/?district=boricha")
  expect tab.texts(css(".ledger tbody tr:nth-child(8) td"))[..7]
    == ["Wenancho Clinic", "Not called", "Not called", "756", "1,213", "1", "0"]
  expect tab.texts(css(".ledger th"))[5..7]
    == ["Reports missing, Oct–Dec 2025", "Reports missing, Oct–Dec 2026"]
}

test "a total that includes a likely typing error is marked" {
  tab = open_tab("/")
  marked = tab.texts(css(".ledger tr:has(td:nth-child(4) .diamond) td:first-child"))
  expect marked == ["Aleta Wendo", "All of Sidama"]
}

test "sorting leaves the total at the bottom" {
  tab = open_tab("/")
  tab.click("Reports missing, Oct–Dec 2026")
  expect table_column(tab, 1)[11..] == ["Aroresa", "All of Sidama"]
}

test "sorting keeps silent facilities apart from those that reported zero" {
  tab = open_tab("/?district=boricha")
  tab.click("Reported, Oct–Dec 2026")
  reported = tab.texts(css(".ledger tr:not(.whole) td:nth-child(5)"))
  expect reported[0] == "0" and reported[reported.size - 2..] == ["No reports", "No reports"]
}

test "the download has a row for every month of every facility in the place" {
  tab = open_tab("/?district=hula")
  lines = downloaded(tab)
  expect tab.downloads()[0].name == "invented-visits-hula.csv"
  expect lines.size == 1 + histories(Woreda.hula.district()).size * 24
  expect lines[1..].all(line => line.starts_with("Hula,"))
}

test "no heading is squeezed onto a third line, which would break its quarter" {
  tab = open_tab("/")
  roomy = tab.bounding_box(css(".ledger thead")).height
  tab.resize(each(1000, 760, 360), 800)
  expect tab.bounding_box(css(".ledger thead")).height == roomy
}

test "the whole table fits a window that's 1,280 pixels wide, even beside a scroll bar" {
  set_time_limit(120s)
  tab = open_tab(each("/", "/?scenario=5&quarter=third"))
  tab.resize(1280 - 17, 800)
  expect not tab.overflows_horizontally(css(".ledger .pin-first"))
  for district in sidama.districts {
    tab.type("Choose a district", district.label)
    expect not tab.overflows_horizontally(css(".ledger .pin-first"))
  }
}

test "a phone shows a name and both its changes with no scrolling" {
  tab = open_tab("/?district=boricha")
  tab.resize(360, 740)
  frame = tab.bounding_box(css(".ledger .pin-first"))
  third = tab.bounding_box(css(".ledger .whole td:nth-child(3)"))
  expect tab.overflows_horizontally(css(".ledger .pin-first"))
  expect third.x + third.width <= frame.x + frame.width
}
