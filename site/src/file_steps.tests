// Steps and readings for the tests that open a file.
import test_tabs { BrowserTab, css, open_tab, wait }

pub fn choose_file(tab: BrowserTab, name: Str, lines: [Text]) {
  tab.add_file(name, "text/csv", lines.join("\n").bytes)
  tab.type(css("input[type=file]"), name)
}

pub fn tab_with(lines: [Text]) -> BrowserTab {
  tab = open_tab("/")
  choose_file(tab, "small.csv", lines)
  tab
}

pub fn downloaded(tab: BrowserTab) -> List<Text> {
  tab.click("Download CSV")
  file = tab.downloads().last() else panic("a file was downloaded")
  file.text().lines().map(line => Text(line))
}

pub fn cards(tab: BrowserTab) -> List<Text> { tab.texts(css(".trend-card strong")) }

pub fn column(tab: BrowserTab, position: Int) -> List<Text> {
  tab.texts(css(".ledger tbody td:nth-child({position})"))
}

// Returns each table row's name and its two changes.
pub fn changes(tab: BrowserTab) -> List<Text> {
  (names, reported, estimated) = (column(tab, 1), column(tab, 2), column(tab, 3))
  List.filled_by(names.size, i => "{names[i]}: {reported[i]}, {estimated[i]}")
}

pub fn warns_of(tab: BrowserTab, silent: Str, visits: Str) -> Bool {
  warnings = tab.texts(css(".headline .silence"))
  warnings.any(text => text.contains("that {silent} stayed") and text.contains("up to {visits} of"))
}

// Enters a figure in the gap list for a column of the grid, which counts from 0.
pub fn enter(tab: BrowserTab, facility: Str, column: Int, figure: Str) {
  tab.click(css("#square-0-{column}"))
  tab.click("Enter figure for {facility}")
  tab.type(css(".entry-form input"), figure)
  tab.click("Save")
  tab.click("Close")
}

pub fn listed(tab: BrowserTab) -> List<Text> { tab.texts(css(".entries small")) }
