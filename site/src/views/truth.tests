import test_tabs { css, open_tab }
import ../page_readers { cards }

with test_tabs

test "the truth changes no verdict, and is what phoning every facility would find" {
  tab = open_tab("/?district=boricha")
  tab.click("Reveal what really happened")
  expect cards(tab) == ["−22.8%", "−6.8%", "−4.7%"]
  expect tab.texts(css(".truth li")) == ["Boricha: {Story.closures.telling}"]
  truth = tab.texts(css(".truth strong"))

  for month in ["December 2026: 80%", "October 2025: 95%"] {
    tab.click(month)
    for name in tab.texts(css(".ranking b")) { tab.click("Phone {name}") }
    tab.click("Close")
  }

  found = cards(tab)[0].replace("−", "down ")
  expect truth == ["Visits were really {found}."]
  expect tab.attribute(css("path.series-truth"), "d")
    == tab.attribute(css("path.series-reported"), "d")
}

test "a new scenario doesn't give its answer away" {
  tab = open_tab("/")
  tab.click("Reveal what really happened")
  expect tab.count(css("path.series-truth")) == 1 and tab.count(css(".truth li")) == 6
  tab.click("Invent another")
  expect tab.count(css("path.series-truth")) == 0 and tab.count(css(".truth li")) == 0
}
