// The rules against the plain model, with no page between them.
import random { Rng }
import ./calls { Call }
import ./invented/world { invent }
import ./opened/dataset { Dataset }
import ./opened/entering { Entry, with_entries }
import ./opened/sample_files { header, row_for }
import ./plain_model {
  History, Inbox, best_guess, covered_in, has_typo_in, sent_in, verdict_from, with_usuals, within,
}
import ./rules/assess { assess }
import ./rules/calendar { Period, Quarter }
import ./rules/changes
import ./rules/coverage { Bar }
import ./rules/figures { by_district }
import ./rules/places { District, Facility }
import ./rules/reports { DueReport, Report }
import ./rules/spreadsheet { to_csv }
import ./rules/tally { tally_of }
import ./rules/timeline { Point, timeline_of }
import ./rules/verdict { judge }

import ./sidama { Woreda }

type Scenario = Int where 1 <= it <= 10_000
type Weeks = Int where 0 <= it <= 10

fn expect_agreement(due_reports: [DueReport], everyone: [History], district: District?, bar: Bar) {
  (first, last) = (everyone[0].first, everyone[0].last)
  period = Period { first_year: 2025, first, last }
  by_name = Map.of(everyone, history => (history.facility.name, history))
  all_figures = assess(due_reports)
  expect all_figures.size == everyone.size * (last - first + 1)
  for figure in all_figures {
    history = by_name[figure.facility.name]
    is_believed = history.believed(figure.month) is not none
    expect figure.usual == history.usual and figure.reported() == history.sent[figure.month]
    expect figure.is_usable() == is_believed
    if not is_believed {
      expect figure.estimate() == history.guess(figure.month, everyone)
    }
  }

  shown = if district is some(chosen) { by_district(all_figures)[chosen] } else { all_figures }
  place = within(district, everyone)
  steady = place.filter(history => history.is_steady())
  expect timeline_of(shown, period, bar)
    == List.filled_by(24, month => Point {
      month,
      reported: sent_in(place, month),
      steady: sent_in(steady, month),
      with_estimates: best_guess(place, month, everyone, bar: bar),
      coverage: covered_in(place, month),
      has_doubts: has_typo_in(place, month),
    })[first..=last]

  for i, quarter in Quarter.all {
    is_covered = first <= 3 * i and 14 + 3 * i <= last
    expect period.quarters().has(quarter) == is_covered
    if not is_covered { continue }
    expect judge(shown, quarter, bar) == verdict_from(12 + 3 * i, place, everyone, bar)

    tally = tally_of("here", district, shown, quarter)
    for subtotal in tally.subtotals + [tally.whole] {
      own = place.filter(history => {
        [history.facility.name, history.facility.district.name, "All of here"].has(subtotal.name)
      })

      expected: changes.Changes = match verdict_from(12 + 3 * i, own, everyone, bar) {
        :called(_, found, _) => :called(found.reported, found.estimated)
        :no_baseline => :no_baseline
        :too_little(_, _) => :not_called
      }

      expect changes.row_for(subtotal, bar).changes == expected
    }
  }
}

test "the rules agree with the model in any scenario, after any wait and calls" (
  scenario: Scenario,
  weeks: Weeks,
  phoned: List<u8>,
  woreda: Woreda?,
  bar: Bar,
) {
  set_time_limit(120s)
  var inbox = Inbox(scenario)
  for number in phoned { inbox.phone(number % 137) }
  inbox.weeks_waited = weeks
  expect_agreement(
    invent(scenario).due_reports(weeks, inbox.calls),
    inbox.histories(),
    woreda?.district(),
    bar,
  )
}

// `trouble` is the chance of a gap, a zero, a phone call or a figure near the edge of doubt.
fn odd_report(volume: Int, trouble: F64, edit rng: Rng) -> Report? {
  if not rng.chance(trouble) {
    return Report { visits: volume * rng.between(80, 120) / 100, arrival: :on_time }
  }

  match rng.below(6) {
    0 => Report { visits: 0, arrival: :on_time }
    1 => Report { visits: volume * rng.between(3, 5), arrival: :late }
    2 => Report { visits: volume / rng.between(3, 5), arrival: :on_time }
    3 => Report { visits: rng.below(20), arrival: :by_phone }
    else => none
  }
}

// Returns a facility's 24 reports. Some have a spell of up to five months near or past the edge of
// doubt, and some are closed for all or nearly all of a quarter's six months.
fn odd_reports(volume: Int, edit rng: Rng) -> List<Report?> {
  trouble = [0.0, 0.1, 0.6][rng.below(3)]
  var reports = List<Report?>()
  for _ in 0..24 { reports.push(odd_report(volume, trouble, edit rng)) }

  if rng.chance(0.5) {
    (start, level) =
      (rng.below(24), [volume / 10, volume / 4, volume * 4, volume * 6][rng.below(4)])
    for month in start..min(start + rng.between(1, 5), 24) {
      reports[month] = odd_report(level, trouble / 2.0, edit rng)
    }
  }

  if rng.chance(0.3) {
    for month in Quarter.all[rng.below(4)].compared_months() {
      if rng.chance(0.95) { reports[month] = Report { visits: 0, arrival: :on_time } }
    }
  }

  reports.map(report => report.map(sent => Report { ..sent, visits: min(sent.visits, 1_000_000) }))
}

// No scenario has a tiny facility, one with no history, or a region in which hardly anyone
// reported.
test "the rules agree with the model in a small, odd region, whatever the reports' order" (
  seed: u32,
  bar: Bar,
) {
  var rng = random.new(seed), due_reports = List<DueReport>(), histories = List<History>()
  for id in 0..rng.between(1, 9) {
    district = if id % 3 == 2 { Woreda.hula.district() } else { Woreda.dale.district() }
    facility = Facility { id, name: "F{id}", district }
    reports = odd_reports([1, 8, 300, 300, 1000][rng.below(5)], edit rng)
    first_month = if rng.chance(0.2) { 12 * rng.between(1, 2) } else { 0 }
    var sent = List<Int?>(), months_phoned = List<Int>()
    for month in 0..24 {
      report = if month < first_month { none } else { reports[month] }
      due_reports.push(DueReport { facility, month, report })
      sent.push(report?.visits)
      if report?.arrival == :by_phone { months_phoned.push(month) }
    }

    histories.push(History { facility, sent, months_phoned })
  }

  everyone = with_usuals(histories)
  rng.shuffle(edit due_reports)
  expect_agreement(due_reports, everyone, none, bar)
  expect_agreement(due_reports, everyone, Woreda.dale.district(), 50)
}

test "facilities that reported only zeros in both quarters change no verdict and no share" (
  seed: u32,
  quarter: Quarter,
  bar: Bar,
) {
  var rng = random.new(seed), open = List<DueReport>(), closed = List<DueReport>()
  for id in 0..rng.between(2, 9) {
    facility = Facility { id, name: "F{id}", district: Woreda.dale.district() }
    volume = [8, 300, 3000][rng.below(3)]
    for month, report in odd_reports(volume, edit rng) {
      if id % 2 == 1 {
        zero = Report { visits: 0, arrival: :on_time }
        closed.push(DueReport {
          facility,
          month,
          report: if quarter.compares(month) { zero } else { report },
        })
      } else {
        // One working month keeps it open, and gives it a usual volume of its own.
        working = Report { visits: volume, arrival: :on_time }
        open.push(DueReport {
          facility,
          month,
          report: if month == quarter.start { working } else { report },
        })
      }
    }
  }

  (alone, together) = (assess(open), assess(open + closed))
  expect judge(together, quarter, bar) == judge(alone, quarter, bar)
  (points, points_alone) =
    (timeline_of(together, sidama.period, bar), timeline_of(alone, sidama.period, bar))
  expect quarter.compared_months()
    .all(month => points[month].coverage == points_alone[month].coverage)
}

fn odd_row(facility: Facility, month: Int, report: Report?) -> Text {
  figure = report?.visits.with_commas() else ""
  status = report?.arrival.name.replace("_", " ") else ""
  row_for(
    "{facility.district.name},{facility.name}",
    month,
    "\"{figure}\",{status}",
    first_year: 2025,
  )
}

test "an odd file and its entries agree with the model, and so does its download" (
  seed: u32,
  bar: Bar,
) {
  var rng = random.new(seed), rows = List<Text>(), histories = List<History>()
  start = 3 * rng.below(4)
  (first, last) = (rng.between(0, start), rng.between(start + 14, 23))
  districts = [District { id: "1", name: "Dale" }, District { id: "2", name: "Hula" }]
  for id in 0..rng.between(1, 9) {
    facility = Facility { id, name: "F{id}", district: districts[id % 3 / 2] }
    volume = [8, 300, 1000, 200_000][rng.below(4)]
    reports = odd_reports(volume, edit rng)
    opens = if rng.chance(0.2) { 12 * rng.between(1, 2) } else { 0 }
    var history = History { facility, sent: List.filled(24, none), months_phoned: [], first, last }
    for month in first..=last {
      var report = if month < opens { none } else { reports[month] }

      // Every file needs a figure above zero, and each facility's last row is always there.
      if id == 0 and month == first { report = Report { visits: volume, arrival: :on_time } }
      if report is not none or month == last or rng.chance(0.5) {
        rows.push(odd_row(facility, month, report))
      }

      history.sent[month] = report?.visits
      if report?.arrival == :by_phone { history.months_phoned.push(month) }
    }

    histories.push(history)
  }

  rng.shuffle(edit rows)
  dataset = Dataset.read("odd.csv", "{header},status\n{rows.join("\n")}")
  expect_agreement(dataset.due_reports, with_usuals(histories), none, bar)

  var entries = Map<Call, Entry>()
  for figure in assess(dataset.due_reports) {
    if figure.is_usable() or rng.chance(0.7) { continue }
    (facility, visits) = (figure.facility, [0, 5, 300, 1_000_000][rng.below(4)])
    entries[Call { facility_id: facility.id, month: figure.month }] = Entry {
      facility,
      visits,
      replaced: figure.reported(),
    }

    for edit history in histories {
      if history.facility.name != facility.name { continue }
      history.sent[figure.month] = visits
      history.months_phoned.push(figure.month)
    }
  }

  due_reports = with_entries(dataset.due_reports, entries)
  expect_agreement(due_reports, with_usuals(histories), districts[0], bar)
  again = Dataset.read("again.csv", to_csv(assess(due_reports), dataset.period))
  expect_agreement(again.due_reports, with_usuals(histories), none, bar)
}
