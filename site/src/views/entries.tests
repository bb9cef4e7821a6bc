import test_tabs { BrowserTab, css, open_tab, role }
import ../file_steps { choose_file, enter_figure, tab_with }
import ../opened/sample_files { may_2024, plain_file, small_file, with_figure, without }
import ../page_readers { cards, doubted, downloaded, listed_entries, table_column, warns_of }

with test_tabs

fn expect_closures(tab: BrowserTab) {
  tab.type("Choose a district", "Aleta Wendo")
  expect tab.texts(css("h1")) == ["The fall is real"] and tab.count(css(".silence")) == 0
  expect cards(tab) == ["−22.8%", "−9.9%", "−22.8%"]
  expect tab.count(css(".shade-doubted[aria-label^='Wename Health Center, August 2025']")) == 1
  tab.type("Choose a district", "All districts")
  expect cards(tab) == ["−14.5%", "−0.5%", "−3.7%"]
  expect warns_of(tab, "22 silent facilities", "≈38,688")
}

test "zeros record a closure for their months alone, and the download keeps them" {
  set_time_limit(120s)
  tab = open_tab("/?scenario=5")
  choose_file(tab, "mine.csv", downloaded(tab))
  tab.type("Choose a district", "Aleta Wendo")
  for name in ["Wename Health Center", "Wenela Health Center"] {
    for month in ["October", "November", "December"] {
      enter_figure(tab, name, "{month} 2026", "0")
    }
  }

  expect listed_entries(tab).size == 6 and tab.is_visible("6 entries")
  expect listed_entries(tab)[0] == "October 2026: 0 in place of a missing report"
  expect_closures(tab)
  expect_closures(tab_with(downloaded(tab)))
}

fn north_with_a_doubt() -> BrowserTab {
  tab = tab_with(with_figure(small_file(), "North,D", [15], `"1,600"`))
  tab.click("North: Too little data")
  tab
}

test "what isn't a figure is refused, and changes nothing" {
  tab = north_with_a_doubt()
  before = tab.texts(css("main"))
  tab.click("April 2024: 60%")
  tab.click("Enter figure for D")
  tab.type("Visits in April 2024", each("12.5", "−1", "-1", "", "1,000,001"))
  tab.press("enter")
  expect tab.texts(role(:alert)) == ["Type a whole number from 0 to 1,000,000."]
  tab.press("escape")
  expect tab.is_visible("Enter figure for D")
  tab.click("Close")
  expect tab.texts(css("main")) == before
}

test "the same number confirms a doubted figure, and an entry can be taken back" {
  tab = north_with_a_doubt()
  before = tab.texts(css("main"))
  enter_figure(tab, "D", "April 2024", each("1600", " 1,600 "))
  expect cards(tab) == ["+40.0%", "+40.0%", "+40.0%"]
  expect listed_entries(tab) == ["April 2024: 1,600 in place of 1,600"]
  tab.click("Take back D, North, April 2024")
  expect tab.texts(css("main")) == before

  enter_figure(tab, "D", "April 2024", "160")
  expect tab.is_visible("North: Real fall") and cards(tab) == ["−8.0%", "−8.0%", "−8.0%"]
  expect listed_entries(tab) == ["April 2024: 160 in place of 1,600"]
  expect downloaded(tab).has("North,D,2024,4,by phone,160,,400")
}

test "an entry is never doubted, though the same figure in the file is" {
  tab = tab_with(without(plain_file(), ["North,B"], [10]))
  enter_figure(tab, "B, North", "November 2023", "2000")
  expect cards(tab) == ["−37.5%", "−37.5%", "−37.5%"] and doubted(tab).is_empty()

  typed = tab_with(with_figure(plain_file(), "North,B", [10], "2000"))
  expect cards(typed) == ["−37.5%", "0.0%", "0.0%"] and doubted(typed) == ["B 2023 11"]
}

test "facilities of the same name have their own entries, and starting over takes back all" {
  tab = tab_with(without(small_file(), ["North,A", "South,A"], [may_2024]))
  before = tab.texts(css("main"))
  enter_figure(tab, "A, South", "May 2024", "900")
  enter_figure(tab, "A, North", "May 2024", "90")
  expect tab.texts(css(".entries b")) == ["A, South", "A, North"]
  expect table_column(tab, 5) == ["2,990", "2,900", "5,890"]
  tab.click("Take back A, South, May 2024")
  expect table_column(tab, 5) == ["2,990", "2,000", "4,990"]
  enter_figure(tab, "A, South", "May 2024", "0")
  tab.click("Start over")
  tab.click("Take back all")

  // The pointer is left over the chart, where it would show a readout.
  tab.hover(css("h1"))
  expect tab.texts(css("main")) == before and tab.is_disabled("Start over")
}
