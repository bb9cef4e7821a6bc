import test_tabs { css, open_tab }
import ../page_readers { month_shares }
import ../plain_model { covered_in, histories, sent_in }

import ../sidama { Woreda }

with test_tabs

test "raising the bar past the thinnest month withdraws the verdict, and points to that month" {
  tab = open_tab("/")
  expect month_shares(tab) == ["98%", "98%", "99%", "85%", "82%", "81%"]
  tab.type(css("#bar"), "80")
  expect tab.count(css(".withheld")) == 0 and tab.count(css(".month.thin")) == 0
  tab.type(css("#bar"), "85")
  expect tab.count(css(".withheld")) == 3 and tab.count(css(".month.thin")) == 2
  tab.click("See who’s missing")
  expect tab.texts(css("dialog h2")) == ["Sidama, December 2026"]
}

test "the lowest bar lets some districts be called, but not one that was silent" {
  tab = open_tab("/")
  tab.type(css("#bar"), "50")
  expect tab.is_visible("Arbegona: Missing reports") and tab.is_visible("Aroresa: Too little data")
}

test "another quarter is compared with its own months a year before" {
  tab = open_tab("/?district=aroresa")
  tab.type("Quarter", "Jan–Mar 2026")
  place = histories(Woreda.aroresa.district())
  expect month_shares(tab) == [0, 1, 2, 12, 13, 14].map(month => "{covered_in(place, month)}%")

  before = [0, 1, 2].filter_map(month => sent_in(place, month)).sum()
  after = [12, 13, 14].filter_map(month => sent_in(place, month)).sum()
  expect tab.texts(css(".trend-card p"))[0] == "{before.with_commas()} → {after.with_commas()}"
  tab.click("January 2025: 82%")
  expect tab.texts(css("dialog h2")) == ["Aroresa, January 2025"]
}
