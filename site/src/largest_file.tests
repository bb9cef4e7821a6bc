// The page with as many facilities as a file may have.
import random
import test_tabs { BrowserTab, css, open_tab }
import ./file_steps { choose_file, tab_with }
import ./opened/sample_files { header, row_for }
import ./page_readers { downloaded, table_column }
import ./plain_model { number_in }

with test_tabs

// Over a quarter of the facilities are silent in the last quarter, and other reports are missing
// now and then.
pub fn largest_file(districts: Int) -> List<Text> {
  var rng = random.new(1), lines: List<Text> = [header]
  for id in 0..1000 {
    facility = "Woreda {id % districts + 1},Health Center {id + 1}"
    for month in 0..24 {
      is_missing = (id % 7 < 2 and month >= 21) or rng.chance(0.01)
      figure = if is_missing { "" } else { "{rng.between(1800, 2200)}" }
      lines.push(row_for(facility, month, figure, first_year: 2016))
    }
  }

  lines
}

fn rows_on_all_pages(tab: BrowserTab) -> List<List<Text>> {
  var rows = List<List<Text>>()
  for page in 1..=17 {
    if page > 1 {
      tab.click(css("[aria-label='Pages of the table'] button", text: "{page}"))
    }

    for cells in tab.texts(css(".ledger tr:not(.whole) td")).chunks(10) { rows.push(cells) }
  }

  rows
}

test "sixty districts are all on show, in order of name, and add up" {
  set_time_limit(120s)
  tab = tab_with(largest_file(60))
  names = List.filled_by(60, i => "Woreda {i + 1}")
  expect tab.texts(css(".tile b")) == names and tab.texts(css("[role=grid] .link")) == names
  expect table_column(tab, 1)[..60] == names
  totals = table_column(tab, 5).filter_map(text => number_in(text))
  expect totals[..60].sum() == totals[60] and downloaded(tab).size == 24_001
}

test "beside sixty districts, no panel stretches into blank space" {
  set_time_limit(120s)
  tab = tab_with(largest_file(60))
  for district in ["All districts", "Woreda 9"] {
    tab.type("Choose a district", district)
    for width in [1280, 1000] {
      tab.resize(width, 800)
      panels = tab.bounding_boxes(css("main > div > .panel"))
      endings = tab.bounding_boxes(css("main > div > .panel > :last-child"))
      expect panels.size == 6 and endings.size == 6
      for i, panel in panels {
        expect panel.y + panel.height - (endings[i].y + endings[i].height) < 30.0
      }
    }
  }
}

test "a thousand facilities in one district come a page at a time" {
  set_time_limit(120s)
  tab = tab_with(largest_file(1))
  tab.type("Choose a district", "Woreda 1")
  expect tab.count(css("[role=grid] tbody tr")) == 61 and tab.count(css(".ledger tbody tr")) == 61
  whole = tab.texts(css(".ledger .whole td"))
  tab.click(css("[aria-label='Pages of the table'] button", text: "17"))
  expect table_column(tab, 1)[39..] == ["Health Center 1000", "All of Woreda 1"]
  expect tab.texts(css(".ledger .whole td")) == whole

  tab.click(css("[aria-label='Pages of the grid'] button", text: "17"))
  expect tab.texts(css(".pager .hint")) == List.filled(2, "Facilities 961–1,000 of 1,000")
  expect tab.texts(css("[role=grid] tbody th"))[..2] == ["Woreda 1", "Health Center 961"]

  // A facility's own square opens the list at the page that it's on.
  for id in [967, 968, 974, 975] {
    tab.click("Health Center {id}, December 2017: no report")
    expect tab.texts(css(".chosen b")) == ["Health Center {id}"]
    tab.click("Close")
  }

  tab.click(css("#square-0-23"))
  first_page = tab.texts(css(".ranking b"))
  tab.click(css("[aria-label='Pages of the list'] button", text: "2"))
  silent = largest_file(1).count(line => line.ends_with("2017,12,"))
  expect first_page.size == 150 and Set.of(first_page + tab.texts(css(".ranking b"))).size == silent
}

test "with the biggest fall first, a thousand facilities each come once, with their own figures" {
  set_time_limit(120s)
  tab = tab_with(largest_file(1))
  tab.type("Choose a district", "Woreda 1")
  usual = rows_on_all_pages(tab)
  tab.click("Biggest fall first")
  expect usual.size == 1000
    and rows_on_all_pages(tab) == usual.sorted_by(cells => {
      number_in(cells[2].replace(".", "").replace("%", "")) else Int.max_value()
    })
}

test "on a phone the largest file fits, even with long names and the largest figures" {
  set_time_limit(120s)
  long = "Highlands".repeat(8)
  tab = open_tab("/")
  tab.resize(360, 740)
  lines = largest_file(60).map(line => line.replace("Woreda 1,Health", "{long},{long}"))
  choose_file(tab, "{long}.csv", lines.map(line => line.replace(",2000", ",1000000")))
  expect not tab.overflows_horizontally(css("html"))
  expect tab.bounding_box(css(".ledger .whole td:first-child")).width < 200.0
  tab.type("Choose a district", long)
  expect not tab.overflows_horizontally(css("html"))
  tab.click(css("#square-0-23"))
  tab.click(css(".ranking li:first-child button"))
  expect not tab.overflows_horizontally(css("dialog"))
}

// Three tiny facilities phone in a million each, which makes their neighbors' estimates a
// millionfold too.
test "the wildest estimates that a file can cause are still added up" {
  set_time_limit(120s)
  var lines: List<Text> = ["{header},status"]
  for id in 0..1000 {
    (district, before, after) = match id {
      0..=2 => ("Wild", "1", "1000000")
      3..=500 => ("Wild", "1000000", "")
      else => ("Tame", "1000000", "1000000")
    }

    for month in 0..3 {
      lines.push(row_for("{district},F{id}", month, "{before},"))
      lines.push(row_for("{district},F{id}", month + 12, "{after},by phone"))
    }
  }

  tab = tab_with(lines)
  tab.type(css("#bar"), "50")
  expect tab.has_text(css(".headline"), "up to ≈1,494,000,000,000,000 of")
}
