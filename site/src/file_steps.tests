// Steps for the tests that open a file.
import test_tabs { BrowserTab, css, open_tab }

pub fn choose_file(tab: BrowserTab, name: Str, lines: [Text]) {
  tab.add_file(name, "text/csv", lines.join("\n").bytes)
  tab.type(css("input[type=file]"), name)
}

pub fn tab_with(lines: [Text]) -> BrowserTab {
  tab = open_tab("/")
  choose_file(tab, "small.csv", lines)
  tab
}

// Enters a figure in the gap list. The month is as the page names it, such as "May 2024".
pub fn enter_figure(tab: BrowserTab, facility: Str, month: Str, figure: Str) {
  tab.click(css(".whole .square[aria-label*='{month}:']"))
  tab.click("Enter figure for {facility}")
  tab.type(css(".entry-form input"), figure)
  tab.click("Save")
  tab.click("Close")
}
