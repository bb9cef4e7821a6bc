// A quarter against the same quarter a year before, measured in three ways.
import ./calendar { Quarter }
import ./coverage { steady_share_of }
import ./figures { Figure, in_months, reported_throughout }
import ./meaning {
  as_estimated, has_enough_steady, has_gap, has_typo, is_change, is_silent, quarter_from, start_of,
  steady_ones, visits_for_typo, visits_in_gap, visits_sent,
}
import ./totals { Total, is_total, total_of }

// The percentage of the usual volume that the steady facilities need for their change to be called.
// The analyst's bar doesn't move it.
pub const least_steady_share = 25

// A change in tenths of a percent. Verdicts go by this rounded number, which is the one on show.
pub type Change = Int

pub data Comparison { before: Total, after: Total }

// `from_gaps` and `from_typos` are the parts of the reported change that the estimates take away.
pub data Trends {
  reported: Change,
  steady: Change?,
  steady_share: Int,
  estimated: Change,
  from_gaps: Change,
  from_typos: Change,
} where reported == estimated + from_gaps + from_typos

pub fn compare(figures: [Figure], quarter: Quarter) -> Comparison {
  claim is_total(result.before, quarter_from(figures, start_of(quarter) - 12))
  claim is_total(result.after, quarter_from(figures, start_of(quarter)))

  before = in_months(figures, quarter.months_a_year_before())
  after = in_months(figures, quarter.months())

  // These tie the calendar's months to the claims' own, and keep the proof steady.
  prove before == quarter_from(figures, start_of(quarter) - 12)
  prove after == quarter_from(figures, start_of(quarter))
  Comparison { before: total_of(before), after: total_of(after) }
}

// Each of the three changes is worked out from its own figures, in the right months.
pub spec fn measures(trends: Trends, figures: [Figure], quarter: Quarter) -> Bool {
  (before, after) =
    (quarter_from(figures, start_of(quarter) - 12), quarter_from(figures, start_of(quarter)))
  is_change(trends.reported, before.sum(visits_sent), after.sum(visits_sent))
    and is_change(trends.estimated, as_estimated(before), as_estimated(after))
    and is_steady_change(trends.steady, figures, quarter)
    and (trends.steady_share >= 25) == has_enough_steady(figures, quarter)
}

pub spec fn is_steady_change(change: Change?, figures: [Figure], quarter: Quarter) -> Bool {
  before = quarter_from(steady_ones(figures), start_of(quarter) - 12).sum(visits_sent)
  after = quarter_from(steady_ones(figures), start_of(quarter))
  if not has_enough_steady(figures, quarter) or before == 0 or is_silent(after) {
    return change is none
  }

  change is some(amount) and is_change(amount, before, after.sum(visits_sent))
}

// Returns none if there's nothing to measure from, or nothing was reported to measure.
pub fn trends_of(figures: [Figure], quarter: Quarter) -> Trends? {
  spec earlier = quarter_from(figures, start_of(quarter) - 12)
  spec later = quarter_from(figures, start_of(quarter))
  claim (result is none)
    == (earlier.sum(visits_sent) == 0 or as_estimated(earlier) == 0 or is_silent(later))
  claim if result is some(trends) { measures(trends, figures, quarter) }

  // Only a fault in a compared month can move the total.
  claim if result is some(trends) and trends.from_gaps != 0 { has_gap(earlier) or has_gap(later) }
  claim if result is some(trends) and trends.from_typos != 0 {
    has_typo(earlier) or has_typo(later)
  }

  proof estimates_need_faults(earlier)
  proof estimates_need_faults(later)
  Comparison { before, after } = compare(figures, quarter)
  (sent_before, sent_after) = (try before.reported, try after.reported)
  reported = try change_between(sent_before, sent_after)
  gaps_filled =
    try change_between(sent_before + before.gap_estimate, sent_after + after.gap_estimate)
  estimated = try change_between(before.with_estimates(), after.with_estimates())
  steady_share = steady_share_of(figures, quarter)
  Trends {
    reported,
    steady: if steady_share >= least_steady_share { steady_change(figures, quarter) } else { none },
    steady_share,
    estimated,
    from_gaps: reported - gaps_filled,
    from_typos: gaps_filled - estimated,
  }
}

proof fn estimates_need_faults(figures: [Figure]) {
  claim figures.sum(visits_in_gap) >= 0
  claim figures.sum(visits_in_gap) == 0 or has_gap(figures)
  claim figures.sum(visits_for_typo) == 0 or has_typo(figures)
}

fn steady_change(figures: [Figure], quarter: Quarter) -> Change? {
  claim if has_enough_steady(figures, quarter) { is_steady_change(result, figures, quarter) }

  steady = compare(reported_throughout(figures), quarter)
  change_between(try steady.before.reported, try steady.after.reported)
}

pub fn change_between(before: Int, after: Int) -> Change? {
  claim (result is none) == (before <= 0)
  claim if result is some(change) and after >= 0 { is_change(change, before, after) }

  if before <= 0 { return none }
  (after * 1000 + before / 2) / before - 1000
}

expect change_between(300, 200) == -333 and change_between(300, 500) == 667
expect change_between(300, 0) == -1000 and change_between(0, 5) is none
