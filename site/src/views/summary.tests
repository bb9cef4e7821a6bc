import test_tabs { css, open_tab }
import ../file_steps { tab_with }
import ../opened/sample_files { header, oct_dec_2024, rows_for, with_figure }
import ../page_readers { cards, doubted }
import ../rules/figures { Reading }
import ../rules/samples { sample, sent }

fn span_of(before: Reading, after: Reading) -> Text {
  reported_span(compare([sample(1, before, month: 9), sample(1, after, month: 21)], :fourth))
}

test "a card tells a quarter with no reports from one with no visits" {
  expect span_of(sent(1200), :missing(90)) == "1,200 → No reports"
  expect span_of(sent(1200), sent(0)) == "1,200 → 0"
  expect span_of(:missing(90), sent(1200)) == "No reports → 1,200"
  expect span_of(sent(0), :doubted(1200, 90)) == "0 → 1,200"
}

test "the page tells them apart too, where a whole file is silent or closed for a quarter"
    with test_tabs {
  (figure, span) = each(("", "300 → No reports"), ("0", "300 → 0"))
  tab = tab_with(
    with_figure([header] + rows_for("North,A", _ => 100), "North,A", oct_dec_2024, figure)
  )
  expect tab.texts(css(".trend-card p"))[0] == span
}

test "steady facilities with a fifth of the volume can't make a verdict unclear" with test_tabs {
  tab = open_tab("/?scenario=25&district=aleta_wendo")
  expect cards(tab) == ["−37.8%", "Not called", "−5.1%"]
  expect tab.is_visible("19% of the usual volume")
  expect tab.has_text(css(".headline"), "too few facilities reported throughout to check against")
  expect tab.is_visible("Aleta Wendo: Partly real")
}

test "the steady share is rounded down, and needs 25% wherever the bar is set" with test_tabs {
  (address, share, change) = each(
    ("/?scenario=271&district=hula", 24, "Not called"),
    ("/?scenario=168&district=shebedino", 25, "+1.1%"),
  )
  tab = open_tab(address)
  tab.type(css("#bar"), each("70", "50"))
  expect tab.is_visible("{share}% of the usual volume")
  expect tab.texts(css(".series-steady strong")) == [change]
  expect tab.count(css(".series-reported .withheld")) == 0
}

test "a verdict that rests on silence ends with a warning, and keeps its figures" with test_tabs {
  tab = open_tab("/?scenario=5")
  expect tab.texts(css("h1"))
    == ["The fall seems to come mainly from missing reports, if silent facilities stayed open"]
  expect tab.texts(css(".headline p"))[0].ends_with(
    "up 0.6%. This assumes that 24 silent facilities stayed open. If they closed, up to ≈44,728 of the estimated visits never happened. Phone them to find out."
  )
  expect cards(tab) == ["−14.5%", "+0.6%", "−1.9%"]
  expect tab.is_visible("62% of the usual volume")
  tab.type("Choose a district", each("Dale", "Bensa"))
  expect not tab.has_text(css(".headline"), "silent")
}

test "a district warns of its own silent facilities, from just over 5%" with test_tabs {
  (address, silent, visits) = each(
    ("/?scenario=9&district=arbegona", 3, "≈941"),
    ("/?scenario=25&district=aleta_wendo", 3, "≈7,667"),
    ("/?scenario=5&district=aleta_wendo", 2, "≈6,040"),
  )
  expect open_tab(address).has_text(
    css(".headline"),
    "that {silent} silent facilities stayed open. If they closed, up to {visits} of",
  )
}

test "phoning the silent facilities takes the condition and the warning away" with test_tabs {
  tab = open_tab("/?scenario=5&district=aleta_wendo")
  tab.click("December 2026: 84%")
  hedged = "The fall is real, and is smaller than reported if silent facilities stayed open"
  expect tab.texts(css("h1, .so-far b")) == [hedged, hedged] and tab.count(css(".silence")) == 2
  tab.click("Phone Wename Health Center")
  tab.click("Phone Wenela Health Center")
  expect tab.texts(css("h1, .so-far b")) == ["The fall is real", "The fall is real"]
  expect tab.count(css(".silence")) == 0
  expect cards(tab) == ["−22.8%", "−18.8%", "−22.8%"]
}
