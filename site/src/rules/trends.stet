// A quarter against the same quarter a year before, measured in three ways.
import ./calendar { Quarter }
import ./figures { Figure, in_months, reported_throughout }
import ./totals { Total, total_of }

// A change in tenths of a percent. Verdicts go by this rounded number, which is the one on show.
pub type Change = Int

pub data Comparison { before: Total, after: Total }

// `from_gaps` and `from_typos` are the parts of the reported change that the estimates take away.
pub data Trends {
  reported: Change,
  steady: Change?,
  estimated: Change,
  from_gaps: Change,
  from_typos: Change,
} where reported == estimated + from_gaps + from_typos

pub fn compare(figures: [Figure], quarter: Quarter) -> Comparison {
  Comparison {
    before: total_of(in_months(figures, quarter.months_a_year_before())),
    after: total_of(in_months(figures, quarter.months())),
  }
}

// Returns none if there's nothing to measure from, or nothing was reported to measure.
pub fn trends_of(figures: [Figure], quarter: Quarter) -> Trends? {
  Comparison { before, after } = compare(figures, quarter)
  (sent_before, sent_after) = (try before.reported, try after.reported)
  reported = try change_between(sent_before, sent_after)
  gaps_filled =
    try change_between(sent_before + before.gap_estimate, sent_after + after.gap_estimate)
  estimated = try change_between(before.with_estimates(), after.with_estimates())
  Trends {
    reported,
    steady: steady_change(figures, quarter),
    estimated,
    from_gaps: reported - gaps_filled,
    from_typos: gaps_filled - estimated,
  }
}

fn steady_change(figures: [Figure], quarter: Quarter) -> Change? {
  steady = compare(reported_throughout(figures), quarter)
  change_between(try steady.before.reported, try steady.after.reported)
}

pub fn change_between(before: Int, after: Int) -> Change? {
  if before <= 0 { return none }
  (after * 1000 + before / 2) / before - 1000
}

expect change_between(300, 200) == -333 and change_between(300, 500) == 667
expect change_between(300, 0) == -1000 and change_between(0, 5) is none
