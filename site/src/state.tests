import test_tabs { BrowserTab, css, open_tab }
import ./page_readers { cards, downloaded }

with test_tabs

test "the quarter and the required share outlast a reload, and Back and Forward leave them alone" {
  tab = open_tab("/")
  tab.type("Choose a district", "Hula")
  tab.type("Quarter", "Jul–Sep 2026")
  tab.type(css("#bar"), "80")
  if each(true, false) { tab.reload() }
  tab.back()
  expect tab.address() == "/?scenario=1&quarter=third&require=80"
  tab.type(css("#bar"), "70")
  tab.forward()
  expect tab.address() == "/?scenario=1&district=hula&quarter=third"
  expect tab.value("Quarter") == "third" and tab.value(css("#bar")) == "70"
}

test "an address with only a scenario or a district is left as it is" {
  url = each("/", "/?district=dale", "/?scenario=5&district=hula")
  expect open_tab(url).address() == url
}

fn phone_aleta_wendo(tab: BrowserTab) {
  tab.type("Choose a district", "Aleta Wendo")
  tab.click("December 2026: 84%")
  tab.click("Phone Wename Health Center")
  tab.click("Phone Wenela Health Center")
  tab.click("Close")
}

test "Back keeps the calls, and a fresh browser opens on them and the settings" {
  tab = open_tab("/?scenario=5")
  phone_aleta_wendo(tab)
  if each(true, false) { tab.reload() }
  tab.back()
  expect tab.value("Choose a district") == "" and tab.is_visible("2 facilities phoned")
  expect tab.has_text(
    css(".headline"),
    "that 22 silent facilities stayed open. If they closed, up to ≈38,688 of",
  )

  tab.type("Choose a district", "Aleta Wendo")
  tab.type("Quarter", "Jul–Sep 2026")
  tab.type(css("#bar"), "80")
  fresh = open_tab(tab.address(), browser: "fresh")
  expect fresh.value("Choose a district") == "aleta_wendo" and fresh.value("Quarter") == "third"
  expect fresh.value(css("#bar")) == "80" and fresh.is_visible("2 facilities phoned")
  expect cards(fresh) == ["+2.1%", "+2.1%", "+2.1%"]
}

// Waits, phones a facility that's three months behind, and then changes the wait.
fn shared_csv(weeks_before: Int, weeks_after: Int) -> List<Text> {
  name = "{weeks_before} then {weeks_after}"
  tab = open_tab("/?district=aroresa", browser: name)
  tab.type(css("#wait"), "{weeks_before}")
  tab.click(css("#square-0-23"))
  tab.click("Phone Saduma Health Center")
  tab.click("Close")
  tab.type(css("#wait"), "{weeks_after}")
  (fresh, file) = (open_tab(tab.address(), browser: "fresh, {name}"), downloaded(tab))
  expect fresh.texts(css("main")) == tab.texts(css("main")) and downloaded(fresh) == file
  file
}

test "the order of a wait and a call changes the figures, and the address keeps the difference" {
  set_time_limit(120s)
  expect shared_csv(0, 6) != shared_csv(6, 6)
  expect shared_csv(0, 0) != shared_csv(6, 0)
}

test "each scenario's address has its own calls, which Back finds even after a reload" {
  tab = open_tab("/?scenario=5&wait=2")
  phone_aleta_wendo(tab)
  with_calls = tab.address()
  tab.click("Invent another")
  expect tab.address() == "/?scenario=6"
  if each(true, false) { tab.reload() }
  tab.back()
  expect tab.address() == with_calls
  tab.back()
  expect tab.is_visible("2 facilities phoned") and tab.value(css("#wait")) == "2"
  tab.forward()
  tab.forward()
  expect tab.address() == "/?scenario=6" and tab.is_visible("0 facilities phoned")
}

test "starting over keeps the settings, and Back doesn't bring the calls back" {
  tab = open_tab("/?scenario=5&require=80&wait=2")
  phone_aleta_wendo(tab)
  tab.click("Start over")
  if each(true, false) { tab.reload() }
  tab.back()
  expect tab.address() == "/?scenario=5&require=80" and tab.is_disabled("Start over")
}

test "the address never reveals what really happened" {
  tab = open_tab("/?scenario=5&wait=2")
  tab.click("Reveal what really happened")
  expect tab.address() == "/?scenario=5&wait=2" and tab.count(css("path.series-truth")) == 1
  tab.reload()
  expect tab.count(css("path.series-truth, .truth li")) == 0
}

test "a call is ignored if it's repeated, to no facility, or about a report that was never in doubt" {
  tab = open_tab("/?scenario=5&calls=137.23_-1.23_0.0_3.23_3.23")
  expect tab.is_visible("1 facility phoned") and tab.address() == "/?scenario=5&calls=3.23"
}

test "the longest address, with every call made, opens with nothing left to estimate" {
  var calls = List<Call>()
  for call in invent(3).possible_calls() { calls.push(call) }
  url = Address { scenario: 3, weeks_waited: 10, calls }.href()
  tab = open_tab(url)
  expect tab.address() == url and tab.is_visible("137 of 137 facilities have a clean record")
}
