// Going back to a scenario, after a reload with a file on show.
import test_tabs { BrowserTab, css, open_tab }
import ./file_steps { cards, choose_file }
import ./opened/plain_file { plain_file }

with test_tabs

fn open_file(tab: BrowserTab) { choose_file(tab, "plain.csv", plain_file()) }

test "Back finds the scenario's own quarter" {
  tab = open_tab("/?scenario=5&quarter=third")
  open_file(tab)
  tab.reload()
  tab.back()
  expect tab.address() == "/?scenario=5&quarter=third" and tab.value("Quarter") == "third"
  expect tab.texts(css("h1")) == ["There’s no clear fall"]
  expect cards(tab) == ["+5.8%", "+3.1%", "+3.0%"]
}

test "the scenario and the file each keep their own required share" {
  tab = open_tab("/?scenario=5")
  open_file(tab)
  tab.type(css("#bar"), "90")
  tab.reload()
  tab.back()
  expect tab.address() == "/?scenario=5" and tab.value(css("#bar")) == "70"
  expect cards(tab) == ["−14.5%", "+0.6%", "−1.9%"]
  tab.forward()
  open_file(tab)
  expect tab.value(css("#bar")) == "90"
}

test "the first scenario that Back reaches gives the settings, and going further loses none" {
  tab = open_tab("/?scenario=5&quarter=third")
  tab.type("Choose a district", "Hula")
  tab.type("Quarter", "Oct–Dec 2026")
  tab.type(css("#bar"), "80")
  open_file(tab)
  tab.reload()
  tab.back()
  tab.back()
  expect tab.address() == "/?scenario=5&require=80"
}

test "a visit to the first scenario on the way takes nothing from the one that was left" {
  url = "/?scenario=1&quarter=third&require=80&wait=2"
  tab = open_tab(url)
  open_file(tab)
  tab.type(css("#bar"), "90")
  tab.reload()
  tab.click("See the invented scenarios")
  expect tab.address() == "/?scenario=1"
  tab.back()
  tab.back()
  expect tab.address() == url
}

test "a setting that's chosen on such a visit is kept, as any other is" {
  tab = open_tab("/?scenario=5&quarter=third&require=80")
  open_file(tab)
  tab.reload()
  tab.click("See the invented scenarios")
  tab.type(css("#bar"), "60")
  tab.back()
  tab.back()
  expect tab.address() == "/?scenario=5&quarter=third&require=60"
}
