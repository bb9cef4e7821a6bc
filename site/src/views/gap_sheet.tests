import test_tabs { css, open_tab, role }
import ../invented/world { invent }
import ../plain_model { histories, number_in, sent_in }

import ../sidama { Woreda }

with test_tabs

fn true_visits(name: Str, month: Int) -> Int {
  facts = invent(1).facts.filter(fact => fact.facility.name == name)
  facts[month].visits
}

fn usual_at(name: Str) -> Text {
  histories().filter(history => history.facility.name == name)[0].usual.with_commas()
}

test "a gap lists its district's silent facilities, largest first, with estimates apart" {
  tab = open_tab("/")
  tab.click("Arbegona, December 2026: 63% of the usual volume is covered")
  expect tab.texts(css("dialog h2")) == ["Arbegona, December 2026"]

  (everyone, place) = (histories(), histories(Woreda.arbegona.district()))
  silent = place.filter(history => history.sent[23] is none).sorted_by(history => -history.usual)
  guesses = silent.map(history => history.guess(23, everyone))
  expect tab.texts(css(".ranking b")) == silent.map(history => history.facility.name)
  expect tab.texts(css(".stake")).filter_map(text => number_in(text)) == guesses

  totals = tab.texts(css(".month-totals dd"))
  expect totals[0] == "{place.size - silent.size} of {place.size}"
  expect number_in(totals[1]) == sent_in(place, 23) and number_in(totals[2]) == guesses.sum()
  expect tab.texts(css("dialog .meter b")) == ["63%"]
}

test "a month in which nobody reported has no total, and not a zero" {
  tab = open_tab("/")
  tab.click("Aroresa, December 2026: 0% of the usual volume is covered")
  expect tab.texts(css(".month-totals dd"))[1] == "No reports"
}

test "silent facilities aren't estimated at zero where most reports are zeros" {
  tab = open_tab("/?scenario=1815&district=arbegona")
  marks = tab.texts(css("tr:not(.whole) td:last-child .square"))
  expect marks.size == 11 and marks.count(mark => mark == "0") == 5

  // The two that are silent stayed open, and really had 994 and 875 visits.
  tab.click(css("#square-0-23"))
  expect tab.texts(css(".stake")) == ["≈943", "≈875"]
}

test "a complete month says so, and Escape goes back to its square" {
  tab = open_tab("/")
  square = "Dale, January 2025: 100% of the usual volume is covered"
  tab.click(square)
  expect tab.is_visible("Nothing is missing. Every facility has a usable report for this month.")
  tab.press("escape")
  expect tab.count(role(:dialog)) == 0 and tab.is_focused(square)
}

test "a facility's gap marks it among its district's, and Back closes the list" {
  tab = open_tab("/")
  tab.click("Dale: Missing reports")
  silent = histories(Woreda.dale.district()).filter(history => history.sent[22] is none)
  tab.click("{silent[1].facility.name}, November 2026: no report")
  expect tab.count(css(".ranking li")) == silent.size
  expect tab.texts(css(".chosen b")) == [silent[1].facility.name]
  tab.back()
  expect tab.count(role(:dialog)) == 0
}

test "phoning the largest silent facility lets a trend be called, and a double click phones just one" {
  tab = open_tab("/")
  tab.click("Arbegona, December 2026: 63% of the usual volume is covered")
  names = tab.texts(css(".ranking b"))
  expect tab.texts(css(".so-far b")) == ["Too little has been reported to call a trend"]
  tab.double_click("Phone {names[0]}")
  expect tab.texts(css(".ranking b")) == names
  expect tab.texts(css(".so-far b"))
    == ["The fall seems to come mainly from missing reports, if silent facilities stayed open"]

  visits = true_visits(names[0], 23)
  expect tab.texts(css(".settled")) == ["{visits.with_commas()} reported"]
  before = sent_in(histories(Woreda.arbegona.district()), 23) else panic("some had reported")
  expect number_in(tab.texts(css(".month-totals dd"))[1]) == before + visits
}

test "phoning facilities that have closed turns their gaps into zeros, and the fall is real" {
  tab = open_tab("/?district=boricha")
  tab.click("Boricha, December 2026: 80% of the usual volume is covered")
  for name in tab.texts(css(".ranking b")) { tab.click("Phone {name}") }
  expect tab.texts(css(".settled")) == ["0 reported", "0 reported"]
  tab.click("Close")
  expect tab.texts(css("h1")) == ["The fall is real"]
  expect tab.is_visible("Boricha, October 2026: 100% of the usual volume is covered")
}

test "phoning about a typing error corrects it" {
  tab = open_tab("/")
  expect tab.is_visible("Aleta Wendo: Typing error")
  tab.click("Aleta Wendo, November 2025: 90% of the usual volume is covered")
  tab.click(css(".doubted button"))
  tab.press("escape")
  expect tab.is_visible("Aleta Wendo: No clear fall")
}

test "the region's list says where each facility is, and what's wrong with its figure" {
  tab = open_tab("/")
  tab.click("November 2025: 98%")
  expect tab.texts(css(".ranking small")) == [
    "Aleta Wendo · 12,466 looks mistyped · usually {usual_at("Wename Health Center")}",
    "Aroresa · 1 month silent · usually {usual_at("Sadame Clinic")}",
  ]
}

test "a facility that went silent after a zero keeps its estimate and its place, with a note" {
  tab = open_tab("/?scenario=5&district=hula")
  tab.click(css("#square-0-23"))
  expect tab.texts(css(".ranking b"))
    == ["Telore Health Center", "Odisa Health Center", "Galela Clinic"]
  expect tab.texts(css(".stake")) == ["≈1,200", "≈747", "≈392"]
  expect tab.texts(css("li:has(.after-zero) b")) == ["Galela Clinic"]
  expect tab.texts(css(".after-zero")) == ["Last report was zero, so it may have closed"]
  tab.click("Phone Galela Clinic")
  expect tab.count(css(".after-zero")) == 0
}
