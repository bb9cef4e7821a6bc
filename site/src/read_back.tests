// Reads every panel of the page, and compares it with the plain model.
import test_tabs { BrowserTab, css, open_tab }
import ./page_readers { cards, month_shares }
import ./plain_model {
  History, Inbox, best_guess, covered_in, number_in, sent_in, steady_share_in, sums_from,
  verdict_from, within,
}
import ./rules/places { District }
import ./rules/trends { Trends }
import ./rules/verdict { Verdict }
import ./views/chart { expect_chart }

import ./sidama { Woreda }

with test_tabs

// What the analyst is looking at. `start` is the first month of the chosen quarter.
pub data Sight {
  everyone: List<History>,
  district: District? = none,
  start: Int = 21,
  bar: Int = 70,
  is_fall_first: Bool = false,
}

pub fn Sight.place(self) -> List<History> { within(@district, @everyone) }

fn Sight.verdict_on(self, district: District?) -> Verdict {
  verdict_from(@start, within(district, @everyone), @everyone, @bar)
}

pub fn expect_page(tab: BrowserTab, sight: Sight) {
  expect_verdicts(tab, sight)
  expect_explanation(tab, sight)
  expect_changes(tab, sight)
  expect_steady_card(tab, sight)
  expect_chart(tab, sight.place(), sight.everyone, sight.bar)
  expect_readouts(tab, sight)
  expect_coverage(tab, sight)
  expect_table(tab, sight)
}

table words_for(verdict: Verdict) -> (Str, Str) {
  :too_little(_, _)               => ("Too little data", "Too little has been reported to call a trend")
  :no_baseline                    => ("No baseline", "There are no earlier visits to compare with")
  :called(:real_fall, _, _)       => ("Real fall", "The fall is real")
  :called(:overstated_fall, _, _) => ("Partly real", "The fall is real, but smaller than reported")
  :called(:hidden_fall, _, _)     => ("Hidden fall", "The reports are hiding a fall")
  :called(:missing_reports, _, _) => ("Missing reports", "The fall seems to come mainly from missing reports")
  :called(:typing_errors, _, _)   => ("Typing error", "The fall seems to come mainly from mistyped figures")
  :called(:unclear, _, _)         => ("Unclear", "The evidence points both ways")
  :called(:no_fall, _, _)         => ("No clear fall", "There’s no clear fall")
}

pub fn Sight.headline(self) -> Text {
  verdict = @verdict_on(@district)
  (label, headline) = words_for(verdict)
  if verdict is not :called(_, _, some(_)) { return headline }
  match label {
    "Missing reports" | "Typing error" | "No clear fall" =>
      "{headline}, if silent facilities stayed open"
    "Partly real" =>
      "The fall is real, and is smaller than reported if silent facilities stayed open"
    else => headline
  }
}

// There's one if the verdict rests on silence, and otherwise there are none.
pub fn Sight.warnings(self) -> List<Text> {
  :called(_, _, some(silence)) = @verdict_on(@district) else return []
  at_risk = "up to {roughly(silence.visits)} of the estimated visits never happened"
  if silence.facilities == 1 {
    [
      "This assumes that 1 silent facility stayed open. If it closed, {at_risk}. Phone it to find out.",
    ]
  } else {
    [
      "This assumes that {silence.facilities} silent facilities stayed open. If they closed, {at_risk}. Phone them to find out.",
    ]
  }
}

fn expect_verdicts(tab: BrowserTab, sight: Sight) {
  expect tab.texts(css("h1")) == [sight.headline()]
  expect tab.texts(css(".headline .silence")) == sight.warnings()
  verdicts = sidama.districts.map(district => sight.verdict_on(district))
  labels: List<Text> = verdicts.map(verdict => "{words_for(verdict).0}")
  expect tab.texts(css(".tile span")) == labels
  marked = sidama.districts.filter(district => sight.verdict_on(district) is :called(_, _, some(_)))
  expect tab.texts(css(".tile:has(.silence-mark) b")) == marked.map(district => "{district.name}")

  may_bury = sight.district is none and not is_fall(sight.verdict_on(none))
  buried = sidama.districts.filter(district => may_bury and is_fall(sight.verdict_on(district)))
  expect tab.texts(css(".local-falls button")) == buried.map(district => "{district.name}")
}

fn is_fall(verdict: Verdict) -> Bool {
  verdict is :called(:real_fall | :overstated_fall | :hidden_fall, _, _)
}

fn expect_explanation(tab: BrowserTab, sight: Sight) {
  said = tab.texts(css(".headline p span"))[0]
  match sight.verdict_on(sight.district) {
    :too_little(_, share) => expect said.ends_with(
      "cover {share}% of the usual volume. Every compared month needs {sight.bar}%."
    )
    :no_baseline => panic("every scenario has visits in the first year")
    :called(finding, changes, _) => {
      expect said.starts_with("Reported visits are {moved(changes.reported)}.")
      expect said.contains("estimated, they’re {moved(changes.estimated)}")
      link = if finding == :unclear { "but" } else { "and" }
      check = match changes.steady {
        some(steady) => "{link} at facilities that reported throughout they’re {moved(steady)}."
        none => "but too few facilities reported throughout to check against."
      }

      expect said.ends_with(check)
    }
  }
}

fn expect_changes(tab: BrowserTab, sight: Sight) {
  before = sums_from(sight.start - 12, sight.place(), sight.everyone)
  after = sums_from(sight.start, sight.place(), sight.everyone)
  expect tab.texts(css(".trend-card p"))[0] == "{exactly(before.sent)} → {exactly(after.sent)}"

  :called(_, changes, _) = sight.verdict_on(sight.district) else {
    expect cards(tab) == ["Not called", "Not called", "Not called"]
    expect tab.count(css(".causes, .trend-card .estimate")) == 0
    return
  }

  Trends { reported, steady, estimated, from_gaps, from_typos, .. } = changes
  steady_card = steady.map(change => "{signed(change)}%") else "Not called"
  expect cards(tab) == ["{signed(reported)}%", steady_card, "{signed(estimated)}%"]
  expect tab.texts(css(".trend-card .estimate"))
    == ["{roughly(before.in_all())} → {roughly(after.in_all())}"]
  expect tab.texts(css(".causes .estimate")) == [from_gaps, from_typos, estimated].map(signed)
}

fn expect_steady_card(tab: BrowserTab, sight: Sight) {
  steady = sight.place().filter(history => history.is_steady())
  var expected: List<Text> = [
    "{steady_share_in(sight.place(), sight.start)}% of the usual volume",
    "{steady.size} of {sight.place().size} facilities have a clean record",
  ]
  if not steady.is_empty() {
    (before, after) = (sums_from(sight.start - 12, steady, []), sums_from(sight.start, steady, []))
    expected.insert(0, "{exactly(before.sent)} → {exactly(after.sent)}")
  }

  expect tab.texts(css(".trend-card.series-steady p")) == expected
}

fn expect_readouts(tab: BrowserTab, sight: Sight) {
  place = sight.place()
  steady = place.filter(history => history.is_steady())
  for month in sight.start..sight.start + 3 {
    column = ".month:nth-last-child({24 - month})"
    guess = best_guess(place, month, sight.everyone, bar: sight.bar)
    tab.hover(css("{column}.compared"))
    expect tab.texts(css("{column} .hint"))
      == ["Covers {covered_in(place, month)}% of the usual volume"]
    expect tab.texts(css("{column} .amount")) == [
      exactly(sent_in(place, month)),
      exactly(sent_in(steady, month)),
      guess.map(roughly) else "Too little data",
    ]
  }
}

fn expect_coverage(tab: BrowserTab, sight: Sight) {
  place = sight.place()
  shares = [-12, -11, -10, 0, 1, 2].map(offset => covered_in(place, sight.start + offset))
  expect month_shares(tab) == shares.map(share => "{share}%")
  expect tab.texts(css(".months .short b"))
    == shares.filter(share => share < sight.bar).map(share => "{share}%")

  thin_months =
    List.filled_by(24, month => covered_in(place, month)).count(share => share < sight.bar)
  expect tab.count(css(".month.thin")) == thin_months
  expect tab.count(css(".whole .shade-too_little")) == thin_months
  if sight.district is none { return }

  sent = place.flat_map(history => history.sent)
  marks = tab.texts(css("tr:not(.whole) .square"))
  expect marks.map(mark => mark == "0") == sent.map(visits => visits == 0)
  expect marks.map(mark => mark == "?") == sent.map(visits => visits is none)

  // The squares' labels are what a tooltip or a screen reader says.
  expect tab.count(css(".shade-zero[aria-label*='reported 0 visits']"))
    == sent.count(visits => visits == 0)
  expect tab.count(css(".shade-missing[aria-label$='no report']"))
    == sent.count(visits => visits is none)
}

fn expect_table(tab: BrowserTab, sight: Sight) {
  var rows = if sight.district is none {
    sidama.districts.map(district => row(district.name, within(district, sight.everyone), sight))
  } else {
    sight.place().map(history => row(history.facility.name, [history], sight))
  }

  if sight.is_fall_first {
    rows.sort_by(
      cells => number_in(cells[2].replace(".", "").replace("%", "")) else Int.max_value()
    )
  }

  whole = row("All of {sight.district?.name else "Sidama"}", sight.place(), sight)
  expect tab.texts(css(".ledger tbody td")) == rows.flat_map(cells => cells) + whole
}

fn row(name: Str, place: [History], sight: Sight) -> List<Text> {
  before = sums_from(sight.start - 12, place, sight.everyone)
  sums = sums_from(sight.start, place, sight.everyone)
  (reported, estimated) = match verdict_from(sight.start, place, sight.everyone, sight.bar) {
    :called(_, changes, _) => ("{signed(changes.reported)}%", "{signed(changes.estimated)}%")
    :no_baseline => ("No baseline", "No baseline")
    :too_little(_, _) => ("Not called", "Not called")
  }

  [
    name,
    reported,
    estimated,
    exactly(before.sent),
    exactly(sums.sent),
    "{before.missing}",
    "{sums.missing}",
    if sums.missing > 0 { roughly(sums.in_gaps) } else { "–" },
    if sums.doubted > 0 { roughly(sums.for_typos) } else { "–" },
    if sums.missing + sums.doubted > 0 { roughly(sums.in_all()) } else { exactly(sums.sent) },
  ]
}

pub fn exactly(visits: Int?) -> Text { visits?.with_commas() else "No reports" }

pub fn roughly(visits: Int) -> Text {
  "≈{if visits < 0 { "−" } else { "" }}{visits.abs().with_commas()}"
}

fn moved(tenths: Int) -> Text {
  if tenths == 0 {
    "unchanged"
  } else {
    "{signed(tenths)}%".replace("+", "up ").replace("−", "down ")
  }
}

fn signed(tenths: Int) -> Text {
  "{if tenths > 0 { "+" } else { "" }}{(F64(tenths) / 10.0).to_fixed(1)}".replace("-", "−")
}

test "every panel agrees with the model, for each verdict that the scenarios give" {
  set_time_limit(120s)
  (scenario, name, label) = each(
    (1, "", "Missing reports"),
    (1, "aroresa", "Too little data"),
    (1, "aleta_wendo", "Typing error"),
    (1, "bensa", "No clear fall"),
    (2, "", "Real fall"),
    (3, "", "Too little data"),
    (4, "", "Partly real"),
    (25, "aleta_wendo", "Partly real"),
    (5, "wondo_genet", "Unclear"),
    (25, "gorche", "Hidden fall"),
  )
  sight = Sight {
    everyone: Inbox(scenario).histories(),
    district: Woreda.from_name(name)?.district(),
  }

  expect words_for(sight.verdict_on(sight.district)).0 == label
  expect_page(open_tab("/?scenario={scenario}&district={name}"), sight)
}
