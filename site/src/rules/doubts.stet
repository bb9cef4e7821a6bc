// Finds the reports that look mistyped.
import ./calendar { Month }
import ./figures { Visits }
import ./meaning { is_believable, is_lasting, is_on_side }
import ./places { Volume }
import ./reports { DueReport, Side }
import ./usuals { Usuals }

// A digit too many or too few changes a figure about tenfold, and no season comes near fourfold.
pub const doubt_factor = 4

// This many months in a row that are all low, or all high, are a run.
const shortest_run = 3

// Says of each due report whether it looks mistyped. A zero is believed, since it's what a closed
// facility sends. So is a figure that was read out on the phone, and a run, which is seldom a slip.
pub fn doubts_in(due_reports: [DueReport], usuals: Usuals) -> List<Bool> {
  claim result.size == due_reports.size and every i, due in due_reports {
    spec usual = usuals.at(due.facility)
    result[i]
      == (due.report is some(sent)
        and not is_believable(sent, usual)
        and not is_lasting(due, usual, due_reports))
  }

  outliers = Outliers(due_reports, usuals)
  due_reports.map(due => {
    report = due.report else return false
    if report.visits == 0 or report.arrival == :by_phone { return false }
    side = side_of(report.visits, usuals.at(due.facility)) else return false
    not outliers.has_run(due.facility.id, due.month, side)
  })
}

// Returns none for a figure that's near enough to the usual volume.
fn side_of(visits: Visits, usual: Volume) -> Side? {
  if visits * doubt_factor <= usual { return :low }
  if visits >= usual * doubt_factor { :high } else { none }
}

// The reports that are far from their usual volumes, each as a facility's id, a month and a side.
type Outliers { found: Set<(Int, Int, Side)> }

fn Outliers.new(due_reports: [DueReport], usuals: Usuals) -> Outliers {
  claim are_outliers(result.found, due_reports, usuals)

  var found = Set<(Int, Int, Side)>()
  for at, due in due_reports {
    invariant are_outliers(found, due_reports[..at], usuals)

    report = due.report else continue
    side = side_of(report.visits, usuals.at(due.facility)) else continue
    found.add((due.facility.id, due.month, side))
  }

  Outliers { found }
}

spec fn are_outliers(
  found: Set<(Int, Int, Side)>,
  due_reports: [DueReport],
  usuals: Usuals,
) -> Bool {
  every id: Int, month: Int, side: Side {
    spec usual = usuals.own.get(id) else usuals.typical
    found.has((id, month, side)) == is_on_side(due_reports, id, month, usual, side)
  }
}

fn Outliers.has_run(self, id: Int, month: Month, side: Side) -> Bool {
  claim result == any start in month - shortest_run + 1..=month {
    every other in start..start + shortest_run { @found.has((id, other, side)) }
  }

  for start in month - shortest_run + 1..=month {
    if @has_run_from(id, start, side) { return true }
  }

  false
}

fn Outliers.has_run_from(self, id: Int, start: Int, side: Side) -> Bool {
  for month in start..start + shortest_run {
    if not @found.has((id, month, side)) { return false }
  }

  true
}
