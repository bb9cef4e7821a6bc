// The three trends, month by month.
import ./calendar { Month, Period }
import ./coverage { Bar, coverage_of, is_enough }
import ./figures { Figure, in_month, reported_throughout }
import ./meaning { as_estimated, as_reported, month_of, steady_ones }
import ./totals { total_of }

pub data Point {
  key month: Month,
  reported: Int?,
  steady: Int?,
  with_estimates: Int?,
  coverage: Int,
  has_doubts: Bool,
}

pub fn timeline_of(figures: [Figure], period: Period, bar: Bar) -> List<Point> {
  claim result.size == period.last - period.first + 1
  claim every i, point in result { point.month == period.first + i }

  // The estimated series is a trend too, so it stops where too little was reported.
  claim every point in result {
    (point.with_estimates is not none) == is_enough(in_month(figures, point.month), bar)
  }

  // Two series hold just what was sent, so a month in which nobody reported is a break in them, and
  // not a drop to zero. Only the third has estimates.
  claim every point in result {
    point.reported == as_reported(month_of(figures, point.month))
  }

  claim every point in result {
    point.steady == as_reported(month_of(steady_ones(figures), point.month))
  }

  claim every point in result {
    if point.with_estimates is some(visits) {
      visits == as_estimated(month_of(figures, point.month))
    }
  }

  steady = reported_throughout(figures)
  period.months().map(month => {
    due = in_month(figures, month)
    (total, covered) = (total_of(due), coverage_of(due))
    Point {
      month,
      reported: total.reported,
      steady: total_of(in_month(steady, month)).reported,
      with_estimates: if covered >= bar { total.with_estimates() } else { none },
      coverage: covered,
      has_doubts: due.any(figure => figure.is_doubted()),
    }
  })
}
