// Decides whether to believe a fall, or declines to.
import ./calendar { Month, Quarter }
import ./coverage { Bar, coverage_of, is_covered, is_enough }
import ./figures { Figure, in_month }
import ./meaning {
  as_estimated, has_enough_steady, has_gap, has_typo, month_of, quarter_from, start_of,
  visits_in_gap,
}
import ./silence { Silence, is_silence, silence_in }
import ./trends { Change, Trends, measures, trends_of }

// A fall of less than 5%, or a difference of less than five points, is treated as noise.
pub const notable: Change = 50

pub type Finding =
  | real_fall
  | overstated_fall
  | hidden_fall
  | missing_reports
  | typing_errors
  | unclear
  | no_fall

// Only a verdict that's called holds any trends, so the page has none to show for the others.
// It holds a silence only if it rests on one.
pub type Verdict =
  | too_little(month: Month, coverage: Int)
  | no_baseline
  | called(finding: Finding, trends: Trends, silence: Silence?)

pub fn judge(figures: [Figure], quarter: Quarter, bar: Bar) -> Verdict {
  claim (result is :too_little(_, _)) == not is_covered(figures, quarter, bar)
  claim (result is :called(_, _, _))
    == (is_covered(figures, quarter, bar) and trends_of(figures, quarter) is not none)

  // Wherever the bar is set, no trend rests on a month that's all guesswork.
  claim if result is :called(_, _, _) {
    every month in quarter.compared_months() {
      any figure in figures { figure.month == month and figure.reading is :usable(_, _) }
    }
  }

  // Nor does one rest on dormant facilities' zeros, in a month that has any other facility.
  claim if result is :called(_, _, _) {
    every month in quarter.compared_months() {
      spec due = month_of(figures, month)
      (every figure in due { figure.is_dormant })
        or any figure in due { not figure.is_dormant and figure.reading is :usable(_, _) }
    }
  }

  // The month that's blamed is a compared one that fell short.
  claim if result is :too_little(month, share) {
    quarter.compared_months().has(month)
      and share < bar
      and not is_enough(month_of(figures, month), bar)
  }

  claim if result is :called(_, changes, _) { measures(changes, figures, quarter) }
  claim if result is :called(finding, changes, _) {
    match finding {
      :real_fall | :overstated_fall | :hidden_fall =>
        changes.estimated <= -50 and not is_disputed(changes)
      :missing_reports | :typing_errors | :no_fall =>
        changes.estimated > -50 and not is_disputed(changes)
      :unclear => is_disputed(changes)
    }
  }

  // Wherever the bar is set, a small part of the place neither has its change shown nor sways the
  // verdict.
  claim if result is :called(finding, changes, _) and not has_enough_steady(figures, quarter) {
    changes.steady is none and finding != :unclear
  }

  // In visits, a fall that's called real is more than 4.95%, which rounds to 5.0%.
  spec before = quarter_from(figures, start_of(quarter) - 12)
  spec after = quarter_from(figures, start_of(quarter))
  claim if result is :called(:real_fall | :overstated_fall | :hidden_fall, _, _) {
    as_estimated(after) * 10_000 < as_estimated(before) * 9505
  }

  // Facilities are never blamed for a fault that none of them made in the compared months.
  claim if result is :called(:missing_reports, _, _) { has_gap(before) or has_gap(after) }

  claim if result is :called(:typing_errors, _, _) { has_typo(before) or has_typo(after) }

  claim if result is :called(_, _, silence) { is_silence(silence, figures, quarter) }

  // Nobody is sent to phone when no report is missing.
  claim if result is :called(_, _, some(_)) { has_gap(after) }

  // A verdict that reassures with no warning hides no fall of 10%, even if every silent facility
  // has closed.
  claim if result is :called(:missing_reports | :typing_errors | :no_fall, _, none) {
    10 * (as_estimated(after) - after.sum(visits_in_gap)) > 9 * as_estimated(before)
  }

  (thinnest, coverage) = thinnest_month(figures, quarter)
  if coverage < bar { return :too_little(thinnest, coverage) }
  prove every month in quarter.compared_months() {
    any figure in figures { figure.month == month and figure.reading is :usable(_, _) }
  } by {
    enough_needs_a_report(figures, month, bar)
  }

  trends = trends_of(figures, quarter) else return :no_baseline
  :called(finding_for(trends), trends, silence_in(figures, quarter))
}

proof fn enough_needs_a_report(figures: [Figure], month: Month, bar: Bar) {
  require is_enough(month_of(figures, month), bar)
  claim any figure in figures { figure.month == month and figure.reading is :usable(_, _) }
}

// The estimates moved the trend, and they and the steady facilities lie on either side of a 5%
// fall, five points or more apart.
pub spec fn is_disputed(changes: Trends) -> Bool {
  steady = changes.steady else return false
  (low, high) = (min(steady, changes.estimated), max(steady, changes.estimated))
  changes.estimated != changes.reported and low <= -50 < high and high - low >= 50
}

// Returns the compared month that has the least coverage, and that coverage.
pub fn thinnest_month(figures: [Figure], quarter: Quarter) -> (Month, Int) {
  months = quarter.compared_months().map(month => (month, coverage_of(in_month(figures, month))))
  months.min_by(pair => pair.1) else panic("a quarter has months")
}

fn finding_for(trends: Trends) -> Finding {
  // A fall that goes once the gaps are filled is never called real, and one that stays is never
  // explained away.
  claim if result is :real_fall | :overstated_fall | :hidden_fall { trends.estimated <= -50 }
  claim if result is :missing_reports | :typing_errors | :no_fall { trends.estimated > -50 }

  if is_contradicted(trends) { return :unclear }
  if is_fall(trends.estimated) {
    if trends.estimated - trends.reported >= notable { return :overstated_fall }
    is_hidden = not is_fall(trends.reported) and trends.reported - trends.estimated >= notable
    return if is_hidden { :hidden_fall } else { :real_fall }
  }

  // Gaps or typing errors are blamed only if they're the largest part of the fall.
  worst_fault = min(trends.from_gaps, trends.from_typos)
  if not is_fall(trends.reported) or trends.estimated <= worst_fault { return :no_fall }
  if trends.from_typos < trends.from_gaps { :typing_errors } else { :missing_reports }
}

fn is_fall(change: Change) -> Bool { change <= -notable }

// The facilities that reported throughout are a check on the estimates. They aren't asked if the
// estimates changed nothing.
fn is_contradicted(trends: Trends) -> Bool {
  steady = trends.steady else return false
  trends.estimated != trends.reported
    and is_fall(steady) != is_fall(trends.estimated)
    and (steady - trends.estimated).abs() >= notable
}
