// Adds figures up. What was reported and what was estimated never share a field.
import ./figures { Figure }
import ./meaning { as_estimated, as_reported, visits_for_typo, visits_in_gap, visits_sent }
import ./places { District }
import ./sums { subtotals_add_up }

pub data Total {
  // This is none if nobody reported, which isn't the same as reports that add up to zero.
  reported: Int?,
  gap_estimate: Int,
  // What replacing the likely typing errors with estimates would add, or take away.
  typo_adjustment: Int,
}

// The reported total is just what was sent, and has no value if nothing was. No estimate is in it.
pub spec fn is_total(total: Total, figures: [Figure]) -> Bool {
  total.reported == as_reported(figures)
    and total.gap_estimate == figures.sum(visits_in_gap)
    and total.typo_adjustment == figures.sum(visits_for_typo)
    and (total.reported else 0) + total.gap_estimate + total.typo_adjustment
      == as_estimated(figures)
}

pub fn total_of(figures: [Figure]) -> Total {
  claim is_total(result, figures)

  is_silent = figures.all(figure => figure.is_missing())
  Total {
    reported: if is_silent { none } else { figures.sum(reported_part) },
    gap_estimate: figures.sum(gap_part),
    typo_adjustment: figures.sum(typo_part),
  }
}

pub fn Total.with_estimates(self) -> Int { (@reported else 0) + @gap_estimate + @typo_adjustment }

fn reported_part(figure: Figure) -> Int { figure.reported() else 0 }

fn gap_part(figure: Figure) -> Int {
  if figure.reading is :missing(estimate) { estimate } else { 0 }
}

fn typo_part(figure: Figure) -> Int {
  if figure.reading is :doubted(typed, estimate) { estimate - typed } else { 0 }
}

// `districts_in` claims this of the districts that it finds.
pub spec fn each_is_in_one(figures: [Figure], districts: [District]) -> Bool {
  every figure in figures {
    districts.count(district => district == figure.facility.district) == 1
  }
}

// This holds for any figures, and so for any month or quarter. `total_of` claims `is_total`.
pub proof fn districts_add_up(
  districts: [District],
  subtotals: [Total],
  region: Total,
  figures: [Figure],
) {
  require each_is_in_one(figures, districts) and subtotals.size == districts.size
  require is_total(region, figures) and every i, district in districts {
    is_total(subtotals[i], figures.filter(figure => is_in(district, figure)))
  }

  claim subtotals.sum(total => total.reported else 0) == (region.reported else 0)
  claim subtotals.sum(total => total.gap_estimate) == region.gap_estimate
  claim subtotals.sum(total => total.typo_adjustment) == region.typo_adjustment

  sums_by_district(districts, subtotals, figures, visits_sent, total => total.reported else 0)
  sums_by_district(districts, subtotals, figures, visits_in_gap, total => total.gap_estimate)
  sums_by_district(districts, subtotals, figures, visits_for_typo, total => total.typo_adjustment)
}

// Every figure is in exactly one district, so none is lost or counted twice.
proof fn sums_by_district(
  districts: [District],
  subtotals: [Total],
  figures: [Figure],
  part: fn(Figure) -> Int,
  amount: fn(Total) -> Int,
) {
  require each_is_in_one(figures, districts) and subtotals.size == districts.size
  require every i, district in districts {
    amount(subtotals[i]) == figures.filter(figure => is_in(district, figure)).sum(part)
  }

  claim subtotals.sum(amount) == figures.sum(part)

  subtotals_add_up(districts, is_in, subtotals, amount, figures, part)
}

spec fn is_in(district: District, figure: Figure) -> Bool { figure.facility.district == district }
