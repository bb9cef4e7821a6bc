// The table in which a place's parts add up to the place.
import fields
import ./calendar { Quarter }
import ./coverage { Bar, is_covered }
import ./figures { Figure, by_facility, districts_in, facilities_in, in_district, in_months }
import ./meaning {
  as_estimated, as_reported, has_gap, has_typo, is_at_facility, is_in_district, quarter_from,
  start_of, visits_for_typo, visits_in_gap, visits_sent,
}
import ./places { District, Facility }
import ./sums { subtotals_add_up }
import ./trends { Comparison, compare }
import ./verdict { thinnest_month }

part tally_lemmas

// What one district or facility, or the whole place, comes to in the two quarters.
pub data Subtotal {
  name: Text,
  reports_missing_before: Int,
  reports_missing: Int,
  reported_before: Int?,
  reported: Int?,
  had_doubts_before: Bool,
  gap_estimate: Int?,
  typo_adjustment: Int?,
  with_estimates_before: Int,
  with_estimates: Int,
  // The percentage of the usual volume with a usable report, in the thinnest compared month.
  least_coverage: Int,
}

pub Subtotal is fields.Fields

pub type Tally { pub readonly subtotals: List<Subtotal>, pub readonly whole: Subtotal }
  claim adds_up(@subtotals, @whole)

pub type Column =
  | reported_before
  | reported
  | reports_missing_before
  | reports_missing
  | gap_estimate
  | typo_adjustment
  | with_estimates

pub spec fn adds_up(subtotals: [Subtotal], whole: Subtotal) -> Bool {
  every column: Column {
    subtotals.sum(subtotal => cell(subtotal, column)) == cell(whole, column)
  }
}

// A cell that has no number adds nothing to its column.
pub spec fn cell(subtotal: Subtotal, column: Column) -> Int {
  match column {
    :reported_before => subtotal.reported_before else 0
    :reported => subtotal.reported else 0
    :reports_missing_before => subtotal.reports_missing_before
    :reports_missing => subtotal.reports_missing
    :gap_estimate => subtotal.gap_estimate else 0
    :typo_adjustment => subtotal.typo_adjustment else 0
    :with_estimates => subtotal.with_estimates
  }
}

// The subtotals are the region's districts, or a district's facilities.
pub fn tally_of(name: Str, place: District?, figures: [Figure], quarter: Quarter) -> Tally {
  claim describes(result.whole, figures, quarter)
  claim if place is none {
    is_by_district(result.subtotals, districts_in(figures), figures, quarter)
  } else {
    is_by_facility(result.subtotals, facilities_in(figures), figures, quarter)
  }

  whole = subtotal_for("All of {name}", figures, quarter)
  if place is none {
    districts = districts_in(figures)
    subtotals = district_subtotals(districts, figures, quarter)
    proof parts_add_up(districts, is_in_district, subtotals, whole, figures, quarter)
    Tally { subtotals, whole }
  } else {
    facilities = facilities_in(figures)
    subtotals = facility_subtotals(facilities, figures, quarter)
    proof parts_add_up(facilities, is_at_facility, subtotals, whole, figures, quarter)
    Tally { subtotals, whole }
  }
}

pub spec fn describes(subtotal: Subtotal, figures: [Figure], quarter: Quarter) -> Bool {
  before = quarter_from(figures, start_of(quarter) - 12)
  after = quarter_from(figures, start_of(quarter))
  subtotal.reported_before == as_reported(before)
    and subtotal.had_doubts_before == has_typo(before)
    and subtotal.reports_missing_before == before.count(figure => figure.reading is :missing(_))
    and subtotal.reported == as_reported(after)
    and subtotal.reports_missing == after.count(figure => figure.reading is :missing(_))
    and subtotal.gap_estimate
      == (if has_gap(after) { some(after.sum(visits_in_gap)) } else { none })
    and subtotal.typo_adjustment
      == (if has_typo(after) { some(after.sum(visits_for_typo)) } else { none })
    and subtotal.with_estimates_before == as_estimated(before)
    and subtotal.with_estimates == as_estimated(after)
    and every bar: Bar {
      (subtotal.least_coverage >= bar) == is_covered(figures, quarter, bar)
    }
}

pub spec fn is_by_district(
  subtotals: [Subtotal],
  districts: [District],
  figures: [Figure],
  quarter: Quarter,
) -> Bool {
  subtotals.size == districts.size and every i, district in districts {
    subtotals[i].name == district.name
      and describes(
        subtotals[i],
        figures.filter(figure => figure.facility.district == district),
        quarter,
      )
  }
}

pub spec fn is_by_facility(
  subtotals: [Subtotal],
  facilities: [Facility],
  figures: [Figure],
  quarter: Quarter,
) -> Bool {
  subtotals.size == facilities.size and every i, facility in facilities {
    subtotals[i].name == facility.name
      and describes(
        subtotals[i],
        figures.filter(figure => figure.facility.id == facility.id),
        quarter,
      )
  }
}

fn district_subtotals(
  districts: [District],
  figures: [Figure],
  quarter: Quarter,
) -> List<Subtotal> {
  claim is_by_district(result, districts, figures, quarter)

  districts.map(district => subtotal_for(district.name, in_district(figures, district), quarter))
}

fn facility_subtotals(
  facilities: [Facility],
  figures: [Figure],
  quarter: Quarter,
) -> List<Subtotal> {
  claim is_by_facility(result, facilities, figures, quarter)

  groups = by_facility(figures)
  facilities.map(facility => subtotal_for(facility.name, groups.get(facility.id) else [], quarter))
}

fn subtotal_for(name: Str, figures: [Figure], quarter: Quarter) -> Subtotal {
  claim result.name == name and describes(result, figures, quarter)

  Comparison { before, after } = compare(figures, quarter)
  due = in_months(figures, quarter.months())
  due_before = in_months(figures, quarter.months_a_year_before())
  prove due == quarter_from(figures, start_of(quarter))
  prove due_before == quarter_from(figures, start_of(quarter) - 12)
  reports_missing = due.count(figure => figure.is_missing())
  has_doubts = due.any(figure => figure.is_doubted())
  Subtotal {
    name,
    reports_missing_before: due_before.count(figure => figure.is_missing()),
    reports_missing,
    reported_before: before.reported,
    reported: after.reported,
    had_doubts_before: due_before.any(figure => figure.is_doubted()),
    gap_estimate: if reports_missing > 0 { after.gap_estimate } else { none },
    typo_adjustment: if has_doubts { after.typo_adjustment } else { none },
    with_estimates_before: before.with_estimates(),
    with_estimates: after.with_estimates(),
    least_coverage: thinnest_month(figures, quarter).1,
  }
}

// In either quarter, a subtotal with a gap never reads as it would had the facility reported zero.
pub proof fn a_gap_never_reads_as_zero(
  name: Str,
  earlier: [Figure],
  gap: Figure,
  later: [Figure],
  quarter: Quarter,
) {
  require gap.reading is :missing(_) and gap.month % 12 / 3 == Int(quarter)
  require earlier.size + later.size < Size.max_items()

  spec zero = Figure { ..gap, reading: :usable(0, :on_time) }
  claim subtotal_for(name, earlier + [gap] + later, quarter)
    != subtotal_for(name, earlier + [zero] + later, quarter)
}
