import test_tabs { css, open_tab }

with test_tabs

test "the quarter and the required share outlast a reload, and Back and Forward leave them alone" {
  tab = open_tab("/")
  tab.type("Choose a district", "Hula")
  tab.type("Quarter", "Jul–Sep 2026")
  tab.type(css("#bar"), "80")
  if each(true, false) { tab.reload() }
  tab.back()
  expect tab.address() == "/?scenario=1&quarter=third&require=80"
  tab.type(css("#bar"), "70")
  tab.forward()
  expect tab.address() == "/?scenario=1&district=hula&quarter=third"
  expect tab.value("Quarter") == "third" and tab.value(css("#bar")) == "70"
}

test "an address with only a scenario or a district is left as it is" {
  url = each("/", "/?district=dale", "/?scenario=5&district=hula")
  expect open_tab(url).address() == url
}
