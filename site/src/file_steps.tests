// Steps and readings for the tests that open a file.
import test_tabs { BrowserTab, css, open_tab, wait }

pub fn choose_file(tab: BrowserTab, name: Str, lines: [Text]) {
  tab.add_file(name, "text/csv", lines.join("\n").bytes)
  tab.type(css("input[type=file]"), name)
}

pub fn tab_with(lines: [Text]) -> BrowserTab {
  tab = open_tab("/")
  choose_file(tab, "small.csv", lines)
  tab
}

pub fn downloaded(tab: BrowserTab) -> List<Text> {
  tab.click("Download CSV")
  file = tab.downloads().last() else panic("a file was downloaded")
  file.text().lines().map(line => Text(line))
}

pub fn cards(tab: BrowserTab) -> List<Text> { tab.texts(css(".trend-card strong")) }

pub fn warns_of(tab: BrowserTab, silent: Str, visits: Str) -> Bool {
  warnings = tab.texts(css(".headline .silence"))
  warnings.any(text => text.contains("that {silent} stayed") and text.contains("up to {visits} of"))
}
