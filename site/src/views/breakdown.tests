import test_tabs { css, open_tab }

with test_tabs

test "the causes add up to the reported change, and go when no trend is called" {
  tab = open_tab("/")
  expect tab.texts(css(".causes .estimate")) == ["−15.9", "−3.3", "−0.2"]
  expect tab.texts(css(".sum dd")) == ["−19.4%"]
  tab.click("Aleta Wendo: Typing error")
  expect tab.texts(css(".causes .estimate")) == ["0.0", "−24.5", "+2.9"]
  expect tab.count(css(".falling")) == 1 and tab.count(css(".tone-doubt .falling")) == 1
  tab.click("Aroresa: Too little data")
  expect tab.count(css(".causes")) == 0
}
