import test_tabs { css, open_tab, wait }
import ./page_readers { cards }
import ./plain_model { histories }
import ./read_back { Sight }

with test_tabs

test "the page opens on the region's verdict and its three trends" {
  tab = open_tab("/")
  expect tab.texts(css("h1"))
    == ["The fall seems to come mainly from missing reports, if silent facilities stayed open"]
  expect cards(tab) == ["−19.4%", "−1.0%", "−0.2%"]
  warning = Sight { everyone: histories() }.warnings()[0]
  expect tab.texts(css(".headline p")) == [
    "Reported visits are down 19.4%. With gaps and likely typing errors estimated, they’re down 0.2%, and at facilities that reported throughout they’re down 1.0%. {warning}",
  ]
}

test "a district on the map has its own verdict and address, and Back returns to the region" {
  tab = open_tab("/")
  tab.double_click("Shebedino: Real fall")
  expect tab.texts(css("h1")) == ["The fall is real"]
  expect cards(tab) == ["−27.1%", "−24.2%", "−24.4%"]
  tab.reload()
  expect tab.value("Choose a district") == "shebedino"
  tab.back()
  expect cards(tab) == ["−19.4%", "−1.0%", "−0.2%"]
}

test "no change is given for a district that reported too little" {
  tab = open_tab("/?district=arbegona")
  expect tab.texts(css("h1")) == ["Too little has been reported to call a trend"]
  expect tab.is_visible(
    "In December 2026, usable reports cover 63% of the usual volume. Every compared month needs 70%."
  )
  expect cards(tab) == ["Not called", "Not called", "Not called"]
  expect tab.count(css(".trend-card .estimate")) == 0
  tab.click("Sidama Region")
  expect tab.count(css(".trend-card .estimate")) == 1
}

test "an address that names no district shows the region" {
  expect open_tab("/?district=atlantis").title() == "Sidama · Trends With Missing Reports"
}

test "the region's verdict names the district whose fall is real" {
  tab = open_tab("/")
  expect tab.texts(css(".local-falls button")) == ["Shebedino"]
  tab.click(css(".local-falls button"))
  expect tab.texts(css("h1")) == ["The fall is real"] and tab.count(css(".local-falls")) == 0
}

test "on a phone the page fits, and drilling in from far down brings the verdict into view" {
  tab = open_tab("/")
  tab.resize(360, 740)
  expect not tab.overflows_horizontally(css("html"))
  tab.click(
    if each(true, false) { css(".tile:last-child") } else { css("[role=grid] tr:last-child .link") }
  )
  wait(1s)
  expect tab.value("Choose a district") == "wondo_genet"
  expect 0.0 <= tab.bounding_box(css("h1")).y <= 400.0
  expect not tab.overflows_horizontally(css("html"))
}

// A tooltip shows on focus too. The table's diamond can't take it, but the legend has its words.
test "nothing that has a tooltip or a readout needs a pointer" {
  tab = open_tab(each("/", "/?district=aleta_wendo"))
  expect tab.count(css("[data-tip]")) > 0 and tab.count(css(":has(> .readout)")) > 0
  expect tab.count(css(":is([data-tip], :has(> .readout)):not(button, [tabindex], .diamond)")) == 0
  expect tab.texts(css(".ledger .legend")) == ["Includes a likely typing error"]
}

test "random clicking and typing doesn't break the page" {
  set_time_limit(120s)
  open_tab(each("/", "/?scenario=3&district=dale")).run_random_steps(60)
}
