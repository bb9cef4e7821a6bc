import test_tabs { css, open_tab }

with test_tabs

test "the map marks just the verdicts that rest on silence, for a screen reader too" {
  tab = open_tab("/?scenario=5")
  marked: List<Text> = [
    "Aleta Wendo", "Arbegona", "Gorche", "Hawassa Zuria", "Hula", "Shebedino", "Wondo Genet",
  ]
  expect tab.texts(css(".tile:has(.silence-mark) b")) == marked
  expect tab.texts(css(".tile[aria-describedby=silence-legend] b")) == marked
  expect tab.texts(css(".silence-mark + #silence-legend"))
    == ["Verdict assumes silent facilities stayed open"]
}
