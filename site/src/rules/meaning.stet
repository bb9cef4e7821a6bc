// The terms that the claims are written in. Nothing here runs, or calls code that does, so a slip
// in the code can't change what a claim means. A term that's about one module's own types, or that
// needs the code, stays in that module.
import ./calendar { Month, Quarter }
import ./figures { Figure }
import ./places { District, Facility }
import ./reports { DueReport, Report, Side }

// Terms about the reports that were due.

pub spec fn is_believable(report: Report, usual: Int) -> Bool {
  report.visits == 0 or report.arrival == :by_phone or usual < 4 * report.visits < 16 * usual
}

// The code has its own constant for this, so that a slip in that one fails a proof.
const run_months = 3

// The report is in one of three months in a row that are all low, or all high, at its facility.
pub spec fn is_lasting(due: DueReport, usual: Int, due_reports: [DueReport]) -> Bool {
  side = side_at(due, usual) else return false
  any start in due.month - run_months + 1..=due.month {
    every month in start..start + run_months {
      is_on_side(due_reports, due.facility.id, month, usual, side)
    }
  }
}

pub spec fn is_on_side(
  due_reports: [DueReport],
  id: Int,
  month: Int,
  usual: Int,
  side: Side,
) -> Bool {
  any due in due_reports {
    due.facility.id == id and due.month == month and side_at(due, usual) == side
  }
}

// A zero is low, and a gap is on neither side.
pub spec fn side_at(due: DueReport, usual: Int) -> Side? {
  sent = try due.report
  if 4 * sent.visits <= usual { :low } else if sent.visits >= 4 * usual { :high } else { none }
}

// The report is a zero, and so is each of its facility's months of that quarter, in both years.
pub spec fn is_among_six_zeros(due: DueReport, due_reports: [DueReport]) -> Bool {
  due.report?.visits == 0 and every month: Month {
    month % 12 / 3 != due.month % 12 / 3 or has_zero(due_reports, due.facility.id, month)
  }
}

pub spec fn has_zero(due_reports: [DueReport], id: Int, month: Int) -> Bool {
  any due in due_reports {
    due.facility.id == id and due.month == month and due.report?.visits == 0
  }
}

// The months that a facility's usual volume is taken from.
pub spec fn telling_months(due_reports: [DueReport], id: Int) -> [Int] {
  first = working_months(due_reports, id, 0)
  if first.is_empty() { working_months(due_reports, id, 1) } else { first }
}

// The visits that a facility reported in one year, leaving out its zeros.
pub spec fn working_months(due_reports: [DueReport], id: Int, year: Int) -> [Int] {
  due_reports
    .filter(due => due.facility.id == id and due.month / 12 == year and visits_in(due) > 0)
    .map(visits_in)
}

pub spec fn visits_in(due: DueReport) -> Int { due.report?.visits else 0 }

// At least half of the numbers are no larger, and at least half are no smaller.
pub spec fn is_median(middle: Int, numbers: [Int]) -> Bool {
  2 * numbers.count(number => number <= middle) >= numbers.size
    and 2 * numbers.count(number => number >= middle) >= numbers.size
}

// There's a volume just if there are months to take it from, and it's their median.
pub spec fn is_volume_from(volume: Int?, months: [Int]) -> Bool {
  middle = volume else return months.is_empty()
  not months.is_empty() and is_median(middle, months)
}

// Terms about the figures that are made of them.

// Months count from January of the first year.
pub spec fn start_of(quarter: Quarter) -> Int { 12 + 3 * Int(quarter) }

pub spec fn month_of(figures: [Figure], month: Int) -> [Figure] {
  figures.filter(figure => figure.month == month)
}

pub spec fn quarter_from(figures: [Figure], start: Int) -> [Figure] {
  figures.filter(figure => start <= figure.month < start + 3)
}

pub spec fn is_in_district(district: District, figure: Figure) -> Bool {
  figure.facility.district == district
}

pub spec fn is_at_facility(facility: Facility, figure: Figure) -> Bool {
  figure.facility.id == facility.id
}

pub spec fn steady_ones(figures: [Figure]) -> [Figure] {
  figures.filter(figure => is_steady(figure.facility.id, figures))
}

pub spec fn is_steady(id: Int, figures: [Figure]) -> Bool {
  every figure in figures { figure.facility.id != id or figure.reading is :usable(_, _) }
}

// Both years' figures for a quarter.
pub spec fn compared_in(figures: [Figure], quarter: Quarter) -> [Figure] {
  figures.filter(figure => figure.month % 12 / 3 == Int(quarter))
}

// A dormant facility counts on neither side of a share.
pub spec fn usual_volume(figures: [Figure]) -> Int {
  figures.sum(figure => if figure.is_dormant { 0 } else { figure.usual })
}

pub spec fn covered_volume(figures: [Figure]) -> Int {
  figures.sum(figure => if figure.reading is :usable(_, _) and not figure.is_dormant {
    figure.usual
  } else {
    0
  })
}

// The facilities that reported throughout hold 25% or more of the quarter's usual volume.
pub spec fn has_enough_steady(figures: [Figure], quarter: Quarter) -> Bool {
  4 * usual_volume(compared_in(steady_ones(figures), quarter))
    >= usual_volume(compared_in(figures, quarter))
}

pub spec fn is_silent(figures: [Figure]) -> Bool {
  every figure in figures { figure.reading is :missing(_) }
}

pub spec fn has_gap(figures: [Figure]) -> Bool {
  any figure in figures { figure.reading is :missing(_) }
}

pub spec fn has_typo(figures: [Figure]) -> Bool {
  any figure in figures { figure.reading is :doubted(_, _) }
}

// What was sent, as it was typed. No estimate comes into it.
pub spec fn as_reported(figures: [Figure]) -> Int? {
  if is_silent(figures) { none } else { figures.sum(visits_sent) }
}

// The usable reports, and an estimate in place of each of the others.
pub spec fn as_estimated(figures: [Figure]) -> Int { figures.sum(likely_visits) }

pub spec fn visits_sent(figure: Figure) -> Int {
  match figure.reading {
    :usable(visits, _) | :doubted(visits, _) => visits
    :missing(_) => 0
  }
}

pub spec fn visits_in_gap(figure: Figure) -> Int {
  if figure.reading is :missing(estimate) { estimate } else { 0 }
}

pub spec fn visits_for_typo(figure: Figure) -> Int {
  if figure.reading is :doubted(typed, estimate) { estimate - typed } else { 0 }
}

pub spec fn likely_visits(figure: Figure) -> Int {
  match figure.reading {
    :usable(visits, _) => visits
    :doubted(_, estimate) | :missing(estimate) => estimate
  }
}

// `change` is the rise from `before` to `after`, to the nearest tenth of a percent. Halves round
// up.
pub spec fn is_change(change: Int, before: Int, after: Int) -> Bool {
  before > 0 and -before < 2 * (change * before - 1000 * (after - before)) <= before
}
