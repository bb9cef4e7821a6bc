import test_tabs { css, open_tab }

with test_tabs

test "waiting brings in the late reports, but not those of facilities that closed" {
  tab = open_tab("/")
  tab.type(css("#wait"), "10")
  expect tab.is_visible("Boricha, December 2026: 80% of the usual volume is covered")
  tab.click("Aroresa: No clear fall")
  expect Set.of(tab.texts(css("tr:not(.whole) td:last-child .square"))) == Set.of(["L"])
}

test "starting over undoes the calls and the wait" {
  tab = open_tab("/")
  at_first = tab.texts(css("main"))
  expect tab.is_disabled("Start over")
  tab.click("December 2026: 81%")
  tab.click(css(".ranking li:first-child button"))
  tab.click("Close")
  tab.type(css("#wait"), "3")
  expect tab.is_visible("1 facility phoned")
  tab.click("Start over")
  expect tab.texts(css("main")) == at_first
}

test "an address with no such scenario shows the first" {
  number = each("0", "-3", "two", "9223372036854775807")
  expect open_tab("/?scenario={number}").is_visible("Scenario 1")
}
