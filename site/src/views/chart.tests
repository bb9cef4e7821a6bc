import test_tabs { BrowserTab, css, open_tab }
import ../file_steps { tab_with }
import ../opened/sample_files { small_file, with_figure }
import ../plain_model { History, best_guess, has_typo_in, histories, number_in, sent_in }

import ../sidama

with test_tabs

// Reads a curve against the axis's top label, as a person would, and compares it with `expected`.
fn expect_curve(tab: BrowserTab, name: Str, expected: [Int?]) {
  top = number_in(tab.texts(css(".tick")).last() else "") else panic("the axis has labels")
  path = tab.attribute(css("path.series-{name}"), "d") else ""
  var drawn: List<F64?> = List.filled(24, none)
  for step in path.replace("L", "M").split('M') {
    (x, some(y)) = step.cut(',') else continue
    drawn[(x.to_int() else -40) / 40] = y.to_float().map(down => F64(top) * (240.0 - down) / 240.0)
  }

  for month, visits in expected {
    expect (drawn[month] is none) == (visits is none)
    expect ((drawn[month] else 0.0) - F64(visits else 0)).abs() <= F64(top) / 4000.0
  }
}

pub fn expect_chart(tab: BrowserTab, place: [History], everyone: [History], bar: Int) {
  steady = place.filter(history => history.is_steady())
  expect_curve(tab, "reported", List.filled_by(24, month => sent_in(place, month)))
  expect_curve(tab, "steady", List.filled_by(24, month => sent_in(steady, month)))
  expect_curve(
    tab,
    "estimated",
    List.filled_by(24, month => best_guess(place, month, everyone, bar: bar)),
  )
}

fn card(tab: BrowserTab, name: Str) -> List<Int> {
  tab.texts(css(".trend-card.series-{name} p"))[0]
    .words()
    .list()
    .filter_map(word => number_in(word))
}

fn quarters(visits_in: fn(Int) -> Int?) -> List<Int> {
  [[9, 10, 11].filter_map(visits_in).sum(), [21, 22, 23].filter_map(visits_in).sum()]
}

test "the region's three curves are drawn from the reports" {
  expect_chart(open_tab("/"), histories(), histories(), 70)
}

test "drilling into each district redraws all three curves" {
  tab = open_tab("/")
  for district in sidama.districts {
    tab.type("Choose a district", district.name)
    expect_chart(tab, histories(district), histories(), 70)
  }
}

test "pointing at a month reads out its three figures" {
  tab = open_tab("/")
  everyone = histories()
  steady = everyone.filter(history => history.is_steady())
  tab.hover(css(".month:last-child"))
  expect tab.texts(css(".month:last-child .amount")).map(text => number_in(text))
    == [sent_in(everyone, 23), sent_in(steady, 23), best_guess(everyone, 23, everyone)]
}

test "a month in which nobody reported has no figures to read out, and no dots" {
  tab = open_tab("/?district=aroresa")
  tab.hover(css(".month:last-child"))
  expect tab.texts(css(".month:last-child .amount"))
    == ["No reports", "No reports", "Too little data"]
  expect tab.count(css(".month:last-child .dot")) == 0

  tab.type(css("#wait"), "10")
  expect tab.count(css(".month:last-child .dot")) == 3
}

test "the cards above the chart add up its compared months" {
  tab = open_tab("/")
  everyone = histories()
  steady = everyone.filter(history => history.is_steady())
  expect card(tab, "reported") == quarters(month => sent_in(everyone, month))
  expect card(tab, "steady") == quarters(month => sent_in(steady, month))
  expect card(tab, "estimated") == quarters(month => best_guess(everyone, month, everyone))
  expect tab.is_visible("{steady.size} of {everyone.size} facilities have a clean record")
}

test "the chart shades the compared months, and marks those with typing errors" {
  tab = open_tab("/")
  everyone = histories()
  for month in 0..24 {
    column = ".month:nth-last-child({24 - month})"
    expect (tab.count(css("{column}.compared")) == 1) == (month % 12 >= 9)
    expect (tab.count(css("{column} .diamond")) == 1) == has_typo_in(everyone, month)
  }
}

test "a month's dot is at the height of its figure" {
  tab = open_tab("/")
  expect tab.texts(css(".tick")).last() == "140,000"
  frame = tab.bounding_box(css(".chart"))
  dot = tab.bounding_box(css(".month:last-child .dot.series-reported"))
  height = frame.y + frame.height - (dot.y + dot.height / 2.0)
  expect (height - frame.height * F64(sent_in(histories(), 23) else 0) / 140_000.0).abs() < 1.0
}

test "Tab reaches the chart, and reads out its latest month" {
  tab = open_tab("/")
  tab.focus(css(".local-falls button"))
  expect not tab.is_visible("Covers 81% of the usual volume")
  tab.press("tab")
  expect tab.is_visible("Covers 81% of the usual volume")
}

test "the arrow keys stop at the chart's ends, and it takes just one Tab" {
  tab = open_tab("/")
  tab.focus(css("#month-1"))
  for key in ["left", "left", "right"] { tab.press(key) }
  expect tab.is_focused(css("#month-1"))
  tab.press("tab")
  expect tab.is_focused("Reveal what really happened")
  tab.focus(css("#month-23"))
  for key in ["right", "left"] { tab.press(key) }
  expect tab.is_focused(css("#month-22"))
}

test "the arrow keys read out each month just as pointing does, in any place" {
  set_time_limit(120s)
  address = each("/", "/?district=aroresa", "/?scenario=5&district=hula")
  (mouse, keyboard) = (open_tab(address), open_tab(address))
  keyboard.focus("Reveal what really happened")
  keyboard.press("shift+tab")
  for month in reverse 0..24 {
    mouse.hover(css(".month:nth-last-child({24 - month})"))
    expect mouse.texts(css(".readout")).size == 1
    expect keyboard.texts(css(".readout")) == mouse.texts(css(".readout"))
    keyboard.press("left")
  }
}

test "a file's chart has just its months, each in its place, and the keys stop at its ends" {
  tab = tab_with(with_figure(small_file(), "South,A", [3], "1500"))
  expect_curve(tab, "reported", List.filled_by(18, i => some(if i == 1 { 2500 } else { 2000 })))
  expect tab.attribute(css(".chart svg"), "viewBox") == "0 0 720 240"
  expect tab.attribute(css("#month-19"), "tabindex") == "0"
  (end, key) = each(("#month-2", "left"), ("#month-19", "right"))
  tab.focus(css(end))
  tab.press(key)
  expect tab.attribute(css(end), "tabindex") == "0"
  expect tab.texts(css(".readout b")) == [if key == "left" { "March 2023" } else { "August 2024" }]
}
