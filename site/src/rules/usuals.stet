// Each facility's usual volume, which its doubts, its estimates and its weight all go by.
import ./meaning { is_volume_from, telling_months, working_months }
import ./medians { median, medians }
import ./places { Facility, Volume }
import ./reports { DueReport }

// `typical` is for a facility that has no working month, which is never taken to be empty.
pub type Usuals { pub readonly own: Map<Int, Int>, pub readonly typical: Volume }

pub fn Usuals.new(due_reports: [DueReport]) -> Usuals {
  own = own_volumes(due_reports)

  // If nobody had a visit, the facilities all weigh the same.
  Usuals { own, typical: if own.is_empty() { 1 } else { median(own.values()) } }
}

pub fn Usuals.at(self, facility: Facility) -> Volume { @own.get(facility.id) else @typical }

// The first year counts wherever it can, so that a fall in the second can't lower the bar that it's
// measured against.
pub fn own_volumes(due_reports: [DueReport]) -> Map<Int, Int> {
  claim every id: Int {
    is_volume_from(result.get(id), telling_months(due_reports, id))
  }

  var volumes = median_months(due_reports, 1)
  for id, volume in median_months(due_reports, 0) { volumes[id] = volume }

  volumes
}

// Returns each facility's median working month in year 0 or year 1.
fn median_months(due_reports: [DueReport], year: Int) -> Map<Int, Int> {
  claim every id: Int {
    is_volume_from(result.get(id), working_months(due_reports, id, year))
  }

  var open_months = Map<Int, List<Int>>()
  for at, due in due_reports {
    invariant every id: Int {
      (open_months.get(id) else []) == working_months(due_reports[..at], id, year)
    }

    report = due.report else continue
    if due.month / 12 == year and report.visits > 0 {
      open_months.get_or_insert(due.facility.id, []).push(report.visits)
    }
  }

  medians(open_months, 1)
}
