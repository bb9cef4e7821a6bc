import test_tabs { css, open_tab }
import ./invented/world { invent }
import ./page_readers { downloaded }

test "an address reads back as it was written" (address: Address) {
  settable = Address { ..address, bar: address.bar / 5 * 5 }
  expect Address.parse(settable.href()) == settable
}

test "a part that makes no sense is ignored, and the rest is used" {
  junk = each("", "-5", "45.5", "73", "10005", "fifth", "%", "%FF", "99999999999999999999")
  expect Address.parse("/?scenario=5&district={junk}&quarter={junk}&require=80&{junk}#top")
    == Address { scenario: 5, bar: 80 }
  expect Address.parse("/?require={junk}&quarter=third&district=hula")
    == Address { district: Woreda.hula, quarter: :third }
}

test "a wait or a call that makes no sense is ignored, and the other calls are kept" {
  junk = each("", "11", "-1", "4.24", "4.-1", "4.2.3", "x.3", ".", "99999999999999999999.1")
  expect Address.parse("/?wait={junk}&calls=3.21_{junk}_5.0")
    == Address { calls: [Call { facility_id: 3, month: 21 }, Call { facility_id: 5, month: 0 }] }
}

test "a file's address reads back, and a scenario's is never taken for one" (
  file: FileAddress,
  scenario: Address,
) {
  settable = FileAddress { ..file, bar: file.bar / 5 * 5 }
  expect FileAddress.parse(settable.href()) == settable
  expect FileAddress.parse(scenario.href()) is none
}

expect FileAddress.parse("/?scenario=5&file={each("", "0", "-1", "x.csv")}") is none

test "an address with only a scenario or a district is left as it is" with test_tabs {
  url = each("/", "/?district=dale", "/?scenario=5&district=hula")
  expect open_tab(url).address() == url
}

// Waits, phones a facility that's three months behind, and then changes the wait.
fn shared_csv(weeks_before: Int, weeks_after: Int) -> List<Text> {
  name = "{weeks_before} then {weeks_after}"
  tab = open_tab("/?district=aroresa", browser: name)
  tab.type(css("#wait"), "{weeks_before}")
  tab.click(css("#square-0-23"))
  tab.click("Phone Saduma Health Center")
  tab.click("Close")
  tab.type(css("#wait"), "{weeks_after}")
  (fresh, file) = (open_tab(tab.address(), browser: "fresh, {name}"), downloaded(tab))
  expect fresh.texts(css("main")) == tab.texts(css("main")) and downloaded(fresh) == file
  file
}

test "the order of a wait and a call changes the figures, and the address keeps the difference"
    with test_tabs {
  set_time_limit(120s)
  expect shared_csv(0, 6) != shared_csv(6, 6)
  expect shared_csv(0, 0) != shared_csv(6, 0)
}

test "the address never reveals what really happened" with test_tabs {
  tab = open_tab("/?scenario=5&wait=2")
  tab.click("Reveal what really happened")
  expect tab.address() == "/?scenario=5&wait=2" and tab.count(css("path.series-truth")) == 1
  tab.reload()
  expect tab.count(css("path.series-truth, .truth li")) == 0
}

test "a call is ignored if it's repeated, to no facility, or about a report that was never in doubt"
    with test_tabs {
  tab = open_tab("/?scenario=5&calls=137.23_-1.23_0.0_3.23_3.23")
  expect tab.is_visible("1 facility phoned") and tab.address() == "/?scenario=5&calls=3.23"
}

test "the longest address, with every call made, opens with nothing left to estimate"
    with test_tabs {
  var calls = List<Call>()
  for call in invent(3).possible_calls() { calls.push(call) }
  url = Address { scenario: 3, weeks_waited: 10, calls }.href()
  tab = open_tab(url)
  expect tab.address() == url and tab.is_visible("137 of 137 facilities have a clean record")
}
