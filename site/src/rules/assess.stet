// Turns the reports that came in into figures, by flagging likely typing errors and estimating
// gaps.
import ./calendar { Month, quarter_of }
import ./figures { Figure, Reading, Visits }
import ./meaning {
  has_zero, is_among_six_zeros, is_believable, is_lasting, is_median, is_on_side, is_volume_from,
  telling_months, working_months,
}
import ./places { District, Facility, Volume }
import ./reports { DueReport, Report, Side }

// A digit too many or too few changes a figure about tenfold, and no season comes near fourfold.
pub const doubt_factor = 4

// With fewer neighbors than this, one odd facility would decide the estimate.
pub const least_neighbors = 3

pub fn assess(due_reports: [DueReport]) -> List<Figure> {
  // Every report is passed on just as it was sent, and none is made up for a gap.
  claim result.size == due_reports.size
  claim every i, due in due_reports {
    result[i].facility == due.facility
      and result[i].month == due.month
      and result[i].reported() == due.report?.visits
  }

  // Nor does a gap come back as a zero by way of its estimate.
  claim every figure in result { figure.estimate() != 0 }

  // A gap is missing, and a zero is usable.
  claim every i, due in due_reports { (result[i].reading is :missing(_)) == (due.report is none) }
  claim every i, due in due_reports {
    if due.report is some(sent) and sent.visits == 0 {
      result[i].reading == :usable(0, sent.arrival)
    }
  }

  // A report is doubted just when it's neither believable by itself nor part of a run.
  claim every i, due in due_reports {
    if due.report is some(sent) {
      spec is_believed =
        is_believable(sent, result[i].usual) or is_lasting(due, result[i].usual, due_reports)
      match result[i].reading {
        :usable(visits, arrival) =>
          visits == sent.visits and arrival == sent.arrival and is_believed
        :doubted(typed, _) => typed == sent.visits and not is_believed
        :missing(_) => false
      }
    }
  }

  // Only six reported zeros take a facility out of a quarter's shares, and they always do.
  claim every i, due in due_reports { result[i].is_dormant == is_among_six_zeros(due, due_reports) }

  // A gap never counts toward a facility's usual volume, and a second-year figure does only if the
  // first year has none. A facility with no working month takes the median of those that have one.
  spec own = own_volumes(due_reports)
  claim every figure in result {
    spec months = telling_months(due_reports, figure.facility.id)
    if months.is_empty() {
      own.is_empty() or is_median(figure.usual, own.values())
    } else {
      is_median(figure.usual, months)
    }
  }

  usuals = Usuals(due_reports)
  doubts = doubts_in(due_reports, usuals)
  dormant = dormant_in(due_reports)
  paces = Paces(due_reports, usuals, doubts)
  List.filled_by(due_reports.size, i => {
    due = due_reports[i]
    usual = usuals.at(due.facility)
    estimate = estimate_for(usual, paces.percent(due.facility.district, due.month))
    Figure {
      facility: due.facility,
      month: due.month,
      usual,
      reading: reading_of(due.report, doubts[i], estimate),
      is_dormant: dormant[i],
    }
  })
}

// The facility is taken to have stayed open, so even a tiny one isn't rounded down to zero.
fn estimate_for(usual: Volume, percent: Int) -> Visits { max(1, (usual * percent + 50) / 100) }

fn reading_of(report: Report?, is_doubted: Bool, estimate: Visits) -> Reading {
  claim (result is :missing(_)) == (report is none)

  sent = report else return :missing(estimate)
  if is_doubted { :doubted(sent.visits, estimate) } else { :usable(sent.visits, sent.arrival) }
}

// Says of each due report whether it looks mistyped. A zero is believed, since it's what a closed
// facility sends. So is a figure that was read out on the phone, and a run, which is seldom a slip.
fn doubts_in(due_reports: [DueReport], usuals: Usuals) -> List<Bool> {
  claim result.size == due_reports.size and every i, due in due_reports {
    spec usual = usuals.at(due.facility)
    result[i]
      == (due.report is some(sent)
        and not is_believable(sent, usual)
        and not is_lasting(due, usual, due_reports))
  }

  outliers = Outliers(due_reports, usuals)
  due_reports.map(due => {
    report = due.report else return false
    if report.visits == 0 or report.arrival == :by_phone { return false }
    side = side_of(report.visits, usuals.at(due.facility)) else return false
    not outliers.has_run(due.facility.id, due.month, side)
  })
}

// Returns none for a figure that's near enough to the usual volume.
fn side_of(visits: Visits, usual: Volume) -> Side? {
  if visits * doubt_factor <= usual { return :low }
  if visits >= usual * doubt_factor { :high } else { none }
}

// The reports that are far from their usual volumes, each as a facility's id, a month and a side.
type Outliers { found: Set<(Int, Int, Side)> }

fn Outliers.new(due_reports: [DueReport], usuals: Usuals) -> Outliers {
  claim are_outliers(result.found, due_reports, usuals)

  var found = Set<(Int, Int, Side)>()
  for at, due in due_reports {
    invariant are_outliers(found, due_reports[..at], usuals)

    report = due.report else continue
    side = side_of(report.visits, usuals.at(due.facility)) else continue
    found.add((due.facility.id, due.month, side))
  }

  Outliers { found }
}

spec fn are_outliers(
  found: Set<(Int, Int, Side)>,
  due_reports: [DueReport],
  usuals: Usuals,
) -> Bool {
  every id: Int, month: Int, side: Side {
    spec usual = usuals.own.get(id) else usuals.typical
    found.has((id, month, side)) == is_on_side(due_reports, id, month, usual, side)
  }
}

fn Outliers.has_run(self, id: Int, month: Month, side: Side) -> Bool {
  claim result == any start in month - 2..=month {
    every other in start..start + 3 { @found.has((id, other, side)) }
  }

  [month - 2, month - 1, month].any(start => {
    [start, start + 1, start + 2].all(other => @found.has((id, other, side)))
  })
}

// Says of each due report whether its facility is dormant in that quarter.
fn dormant_in(due_reports: [DueReport]) -> List<Bool> {
  claim result.size == due_reports.size
  claim every i, due in due_reports { result[i] == is_among_six_zeros(due, due_reports) }

  var zeros = Set<(Int, Int)>()
  for at, due in due_reports {
    invariant every id: Int, month: Int {
      zeros.has((id, month)) == has_zero(due_reports[..at], id, month)
    }

    if due.report?.visits == 0 { zeros.add((due.facility.id, due.month)) }
  }

  due_reports.map(
    due => due.report?.visits == 0
      and quarter_of(due.month).compared_months().all(month => zeros.has((due.facility.id, month)))
  )
}

// `typical` is for a facility that has no working month, which is never taken to be empty.
type Usuals { own: Map<Int, Int>, typical: Volume }

fn Usuals.new(due_reports: [DueReport]) -> Usuals {
  own = own_volumes(due_reports)

  // If nobody had a visit, the facilities all weigh the same.
  Usuals { own, typical: if own.is_empty() { 1 } else { median(own.values()) } }
}

fn Usuals.at(self, facility: Facility) -> Volume { @own.get(facility.id) else @typical }

// The first year counts wherever it can, so that a fall in the second can't lower the bar that it's
// measured against.
fn own_volumes(due_reports: [DueReport]) -> Map<Int, Int> {
  claim every id: Int {
    is_volume_from(result.get(id), telling_months(due_reports, id))
  }

  var volumes = median_months(due_reports, 1)
  for id, volume in median_months(due_reports, 0) { volumes[id] = volume }

  volumes
}

// Returns each facility's median working month in year 0 or year 1.
fn median_months(due_reports: [DueReport], year: Int) -> Map<Int, Int> {
  claim every id: Int {
    is_volume_from(result.get(id), working_months(due_reports, id, year))
  }

  var open_months = Map<Int, List<Int>>()
  for at, due in due_reports {
    invariant every id: Int {
      (open_months.get(id) else []) == working_months(due_reports[..at], id, year)
    }

    report = due.report else continue
    if due.month / 12 == year and report.visits > 0 {
      open_months.get_or_insert(due.facility.id, []).push(report.visits)
    }
  }

  medians(open_months, least_count: 1)
}

// How busy the facilities that did report were, as the median percentage of their usual volumes.
// One that sent a zero was closed, which says nothing about how busy an open one would be.
type Paces { by_district: Map<(District, Month), Int>, by_month: Map<Month, Int> }

fn Paces.new(due_reports: [DueReport], usuals: Usuals, doubts: [Bool]) -> Paces {
  var by_district = Map<(District, Month), List<Int>>(), by_month = Map<Month, List<Int>>()
  for i, due in due_reports {
    report = due.report else continue
    usual = usuals.at(due.facility)
    if report.visits == 0 or doubts[i] { continue }
    percent = (report.visits * 100 + usual / 2) / usual
    by_district.get_or_insert((due.facility.district, due.month), []).push(percent)
    by_month.get_or_insert(due.month, []).push(percent)
  }

  Paces { by_district: medians(by_district), by_month: medians(by_month) }
}

fn Paces.percent(self, district: District, month: Month) -> Int {
  @by_district.get((district, month)) else @by_month.get(month) else 100
}

// Returns the median of each group that's large enough.
fn medians<K: Key + Copy>(
  groups: Map<K, List<Int>>,
  least_count: Int = least_neighbors,
) -> Map<K, Int> {
  claim every name, numbers in groups { result.has(name) == (numbers.size >= least_count) }
  claim every name, middle in result { groups.has(name) and is_median(middle, groups[name]) }

  var found = Map<K, Int>()
  for name, numbers in groups {
    if numbers.size >= least_count { found[name] = median(numbers) }
  }

  found
}

fn median(numbers: [Int]) -> Int {
  claim is_median(result, numbers)

  sorted = numbers.sorted()
  (sorted[(sorted.size - 1) / 2] + sorted[sorted.size / 2]) / 2
}
