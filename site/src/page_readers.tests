// Reads what the page shows, whether that's a scenario or a file.
import test_tabs { BrowserTab, css }

pub fn cards(tab: BrowserTab) -> List<Text> { tab.texts(css(".trend-card strong")) }

pub fn steady_share(tab: BrowserTab) -> Text {
  tab.texts(css(".trend-card.series-steady p:nth-last-child(2)"))[0]
}

// Returns how much of the usual volume each of the six compared months has.
pub fn month_shares(tab: BrowserTab) -> List<Text> { tab.texts(css(".months b")) }

pub fn warns_of(tab: BrowserTab, silent: Str, visits: Str) -> Bool {
  warnings = tab.texts(css(".headline .silence"))
  warnings.any(text => text.contains("that {silent} stayed") and text.contains("up to {visits} of"))
}

// Returns a column of the table, where the names are column 1.
pub fn table_column(tab: BrowserTab, position: Int) -> List<Text> {
  tab.texts(css(".ledger tbody td:nth-child({position})"))
}

// Returns each table row's name and its two changes.
pub fn changes(tab: BrowserTab) -> List<Text> {
  (names, reported, estimated) = (table_column(tab, 1), table_column(tab, 2), table_column(tab, 3))
  List.filled_by(names.size, i => "{names[i]}: {reported[i]}, {estimated[i]}")
}

pub fn listed_entries(tab: BrowserTab) -> List<Text> { tab.texts(css(".entries small")) }

pub fn downloaded(tab: BrowserTab) -> List<Text> {
  tab.click("Download CSV")
  file = tab.downloads().last() else panic("a file was downloaded")
  file.text().lines().map(line => Text(line))
}

// Returns the facility, year and month of each doubted figure in the download.
pub fn doubted(tab: BrowserTab) -> List<Text> {
  lines = downloaded(tab).filter(line => line.contains("likely typing error"))
  lines.map(line => line.split(',').list()[1..4].join(" "))
}
