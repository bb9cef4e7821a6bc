// Adds figures up. What was reported and what was estimated never share a field.
import ./figures { Figure }
import ./meaning {
  as_estimated, as_reported, is_in_district, visits_for_typo, visits_in_gap, visits_sent,
}
import ./places { District }
import ./sums { subtotals_add_up }

pub data Total {
  // This is none if nobody reported, which isn't the same as reports that add up to zero.
  reported: Int?,
  gap_estimate: Int,
  // What replacing the likely typing errors with estimates would add, or take away.
  typo_adjustment: Int,
}

// The reported total is just what was sent, and has no value if nothing was. No estimate is in it.
pub spec fn is_total(total: Total, figures: [Figure]) -> Bool {
  total.reported == as_reported(figures)
    and total.gap_estimate == figures.sum(visits_in_gap)
    and total.typo_adjustment == figures.sum(visits_for_typo)
    and (total.reported else 0) + total.gap_estimate + total.typo_adjustment
      == as_estimated(figures)
}

pub fn total_of(figures: [Figure]) -> Total {
  claim is_total(result, figures)

  is_silent = figures.all(figure => figure.is_missing())
  Total {
    reported: if is_silent { none } else { figures.sum(reported_part) },
    gap_estimate: figures.sum(gap_part),
    typo_adjustment: figures.sum(typo_part),
  }
}

pub fn Total.with_estimates(self) -> Int { (@reported else 0) + @gap_estimate + @typo_adjustment }

fn reported_part(figure: Figure) -> Int { figure.reported() else 0 }

fn gap_part(figure: Figure) -> Int {
  if figure.reading is :missing(estimate) { estimate } else { 0 }
}

fn typo_part(figure: Figure) -> Int {
  if figure.reading is :doubted(typed, estimate) { estimate - typed } else { 0 }
}

// The districts' totals add up to the region's for any figures, such as a month on the chart or in
// the gap list. A Tally claims the like, but only of the table's columns for the chosen quarter.
// `districts_in` and `total_of` claim what this requires.
pub proof fn districts_add_up(
  districts: [District],
  subtotals: [Total],
  region: Total,
  figures: [Figure],
) {
  require every figure in figures {
    districts.count(district => is_in_district(district, figure)) == 1
  }

  require subtotals.size == districts.size and is_total(region, figures)
  require every i, district in districts {
    is_total(subtotals[i], figures.filter(figure => is_in_district(district, figure)))
  }

  claim subtotals.sum(total => total.reported else 0) == (region.reported else 0)
  claim subtotals.sum(total => total.gap_estimate) == region.gap_estimate
  claim subtotals.sum(total => total.typo_adjustment) == region.typo_adjustment

  subtotals_add_up(
    districts,
    is_in_district,
    subtotals,
    total => total.reported else 0,
    figures,
    visits_sent,
  )
  subtotals_add_up(
    districts,
    is_in_district,
    subtotals,
    total => total.gap_estimate,
    figures,
    visits_in_gap,
  )
  subtotals_add_up(
    districts,
    is_in_district,
    subtotals,
    total => total.typo_adjustment,
    figures,
    visits_for_typo,
  )
}
