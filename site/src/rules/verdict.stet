// Decides whether to believe a fall, or declines to.
import ./calendar { Month, Quarter }
import ./coverage { Bar, coverage_of, is_enough }
import ./figures { Figure, in_month }
import ./trends { Change, Trends, trends_of }

// A fall of less than 5%, or a difference of less than five points, is treated as noise.
pub const notable: Change = 50

pub type Finding =
  | real_fall
  | overstated_fall
  | hidden_fall
  | missing_reports
  | typing_errors
  | unclear
  | no_fall

// Only a verdict that's called holds any trends, so the page has none to show for the others.
pub type Verdict =
  | too_little(month: Month, coverage: Int)
  | no_baseline
  | called(finding: Finding, trends: Trends)

pub fn judge(figures: [Figure], quarter: Quarter, bar: Bar) -> Verdict {
  spec is_covered = every month in quarter.compared_months() {
    is_enough(in_month(figures, month), bar)
  }

  claim (result is :too_little(_, _)) == not is_covered
  claim (result is :called(_, _)) == (is_covered and trends_of(figures, quarter) is not none)

  // Wherever the bar is set, no trend rests on a month that's all guesswork.
  claim if result is :called(_, _) {
    every month in quarter.compared_months() {
      any figure in figures { figure.month == month and figure.reading is :usable(_, _) }
    }
  }

  (thinnest, coverage) = thinnest_month(figures, quarter)
  if coverage < bar { return :too_little(thinnest, coverage) }
  trends = trends_of(figures, quarter) else return :no_baseline
  :called(finding_for(trends), trends)
}

// Returns the compared month that has the least coverage, and that coverage.
pub fn thinnest_month(figures: [Figure], quarter: Quarter) -> (Month, Int) {
  months = quarter.compared_months().map(month => (month, coverage_of(in_month(figures, month))))
  months.min_by(pair => pair.1) else panic("a quarter has months")
}

fn finding_for(trends: Trends) -> Finding {
  // A fall that goes once the gaps are filled is never called real, and one that stays is never
  // explained away.
  claim if result is :real_fall | :overstated_fall | :hidden_fall { trends.estimated <= -50 }
  claim if result is :missing_reports | :typing_errors | :no_fall { trends.estimated > -50 }

  if is_contradicted(trends) { return :unclear }
  if is_fall(trends.estimated) {
    if trends.estimated - trends.reported >= notable { return :overstated_fall }
    is_hidden = not is_fall(trends.reported) and trends.reported - trends.estimated >= notable
    return if is_hidden { :hidden_fall } else { :real_fall }
  }

  // Gaps or typing errors are blamed only if they're the largest part of the fall.
  worst_fault = min(trends.from_gaps, trends.from_typos)
  if not is_fall(trends.reported) or trends.estimated <= worst_fault { return :no_fall }
  if trends.from_typos < trends.from_gaps { :typing_errors } else { :missing_reports }
}

fn is_fall(change: Change) -> Bool { change <= -notable }

// The facilities that reported throughout are a check on the estimates. They aren't asked if the
// estimates changed nothing.
fn is_contradicted(trends: Trends) -> Bool {
  steady = trends.steady else return false
  trends.estimated != trends.reported
    and is_fall(steady) != is_fall(trends.estimated)
    and (steady - trends.estimated).abs() >= notable
}
