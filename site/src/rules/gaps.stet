// Ranks the figures that are worth chasing.
import ./figures { Figure }
import ./meaning { likely_visits, visits_sent }

// Returns the visits by which this figure may put the reported total out.
pub fn at_stake(figure: Figure) -> Int {
  claim result == (likely_visits(figure) - visits_sent(figure)).abs()

  match figure.reading {
    :usable(_, _) => 0
    :doubted(typed, estimate) => (typed - estimate).abs()
    :missing(estimate) => estimate
  }
}

pub fn most_important_first(figures: [Figure]) -> List<Figure> {
  claim is_permutation(result, figures.filter(figure => figure.reading is not :usable(_, _)))
  claim every i in 1..result.size { at_stake(result[i - 1]) >= at_stake(result[i]) }

  figures.filter(figure => not figure.is_usable()).sorted_by(figure => -at_stake(figure))
}

// Counts the facility's missing reports in a row, up to and including this one.
pub fn months_silent(figures: [Figure], gap: Figure) -> Int {
  if not gap.is_missing() { return 0 }
  since = last_heard(figures, gap).map(last => Int(last.month)) else -1
  figures.count(other => other.facility.id == gap.facility.id and since < other.month <= gap.month)
}

// Says whether this is a gap, and the facility's latest report before it was a zero.
pub fn follows_a_zero(figures: [Figure], gap: Figure) -> Bool {
  claim if result {
    gap.reading is :missing(_) and any last in figures {
      is_last_before(last, gap, figures) and visits_sent(last) == 0
    }
  }

  claim if not result and gap.reading is :missing(_) {
    (every other in figures { not is_report_before(other, gap) }) or any last in figures {
      is_last_before(last, gap, figures) and visits_sent(last) != 0
    }
  }

  gap.is_missing() and last_heard(figures, gap)?.reported() == 0
}

spec fn is_report_before(report: Figure, gap: Figure) -> Bool {
  report.facility.id == gap.facility.id
    and report.month < gap.month
    and report.reading is not :missing(_)
}

spec fn is_last_before(last: Figure, gap: Figure, figures: [Figure]) -> Bool {
  is_report_before(last, gap) and every other in figures {
    not is_report_before(other, gap) or other.month <= last.month
  }
}

// Returns the facility's latest report, before the figure's month.
fn last_heard(figures: [Figure], figure: Figure) -> Figure? {
  heard = figures.filter(
    other => other.facility.id == figure.facility.id
      and other.month < figure.month
      and not other.is_missing()
  )
  heard.max_by(other => other.month)
}
