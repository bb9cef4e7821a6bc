// Steps for the tests that open a file.
import test_tabs { BrowserTab, css, open_tab }
import ./opened/sample_files { with_a_gap }

pub fn choose_file(tab: BrowserTab, name: Str, lines: [Text]) {
  tab.add_file(name, "text/csv", lines.join("\n").bytes)
  tab.type(css("input[type=file]"), name)
}

pub fn tab_with(lines: [Text]) -> BrowserTab {
  tab = open_tab("/")
  choose_file(tab, "small.csv", lines)
  tab
}

// Enters a figure in the gap list. The month is as the page names it, such as "May 2024".
pub fn enter_figure(tab: BrowserTab, facility: Str, month: Str, figure: Str) {
  tab.click(css(".whole .square[aria-label*='{month}:']"))
  tab.click("Enter figure for {facility}")
  tab.type(css(".entry-form input"), figure)
  tab.click("Save")
  tab.click("Close")
}

// Shows North, where 777 has been entered for C's one gap.
pub fn tab_with_an_entry() -> BrowserTab {
  tab = tab_with(with_a_gap())
  tab.click("North: Missing reports")
  enter_figure(tab, "C", "May 2024", "777")
  expect tab.address() == "/?file=1&district=1"
  tab
}
