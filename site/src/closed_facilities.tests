// Facilities that reported zero in all six of a quarter's months.
import test_tabs { BrowserTab, css }
import ./file_steps { enter_figure, tab_with }
import ./opened/sample_files { oct_dec_2024, plain_file, rows_for, without }
import ./page_readers { cards, changes, month_shares, steady_share }

with test_tabs

// Only A reports in the last quarter, beside a hospital whose zeros start in `closing_month`.
fn with_hospital(closing_month: Int) -> List<Text> {
  without(plain_file(), ["North,B", "North,C", "North,D"], oct_dec_2024)
    + rows_for("North,H", month => if month < closing_month { 3000 } else { 0 })
}

test "a long-closed hospital doesn't get a trend called, and keeps its rows" {
  tab = tab_with(with_hospital(2))
  expect tab.texts(css("h1")) == ["Too little has been reported to call a trend"]
  expect month_shares(tab) == ["100%", "100%", "100%", "10%", "10%", "10%"]
  expect cards(tab) == ["Not called", "Not called", "Not called"]
  expect steady_share(tab) == "10% of the usual volume"

  tab.click("North: Too little data")
  expect changes(tab)[4..]
    == ["H: No baseline, No baseline", "All of North: Not called, Not called"]
  expect tab.is_visible("H, December 2024: reported 0 visits")
}

test "the chart, the grid and the gap list leave it out too, whichever quarter is chosen" {
  tab = tab_with(with_hospital(2))
  tab.type("Quarter", each("Jan–Mar 2024", "Oct–Dec 2024"))
  expect tab.count(css(".month.thin")) == 3
  tab.hover(css("#month-23"))
  expect tab.texts(css("#month-23 .hint")) == ["Covers 10% of the usual volume"]
  tab.click("North, December 2024: 10% of the usual volume is covered")
  expect tab.texts(css("dialog .meter b")) == ["10%"]
  expect tab.texts(css(".month-totals dd"))[0] == "2 of 5"
}

test "the steady facilities' share counts it again in a quarter in which it once had visits" {
  tab = tab_with(with_hospital(2))
  expect steady_share(tab) == "10% of the usual volume"
  tab.type("Quarter", "Jan–Mar 2024")
  expect steady_share(tab) == "77% of the usual volume"
  expect cards(tab) == ["−66.7%", "−95.2%", "−66.7%"]
}

test "a hospital that has only just closed counts in full" {
  tab = tab_with(with_hospital(21))
  expect month_shares(tab)[3..] == ["77%", "77%", "77%"]
  expect cards(tab) == ["−97.5%", "−96.8%", "−75.0%"]
}

test "a closed hospital with a gap counts in full, until a zero is entered for it" {
  tab = tab_with(without(with_hospital(2), ["North,H"], [9]))
  expect month_shares(tab) == ["25%", "100%", "100%", "77%", "77%", "77%"]
  enter_figure(tab, "H, North", "October 2023", "0")
  expect month_shares(tab) == ["100%", "100%", "100%", "10%", "10%", "10%"]
}

test "facilities that only report zero don't get the steady facilities' change called" {
  zeros = ["P", "Q", "R"].flat_map(name => rows_for("North,{name}", _ => 0))
  tab = tab_with(without(plain_file(), ["North,B", "North,C", "North,D"], [12]) + zeros)
  expect tab.texts(css("h1")) == ["There’s no clear fall"]
  expect cards(tab) == ["0.0%", "Not called", "0.0%"]
  expect steady_share(tab) == "10% of the usual volume"
}

test "where every facility is closed, the shares are 100%, and there's no baseline" {
  tab = tab_with(plain_file() + rows_for("South,H", _ => 0))
  tab.click("South: No baseline")
  expect month_shares(tab) == List.filled(6, "100%")
    and steady_share(tab) == "100% of the usual volume"
}
