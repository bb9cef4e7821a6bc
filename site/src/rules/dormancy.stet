// Finds the facilities that reported zero in all six of a quarter's months, three in each year.
import ./calendar { quarter_of }
import ./meaning { has_zero, is_among_six_zeros }
import ./reports { DueReport }

// Says of each due report whether its facility is dormant in that quarter.
pub fn dormant_in(due_reports: [DueReport]) -> List<Bool> {
  claim result.size == due_reports.size
  claim every i, due in due_reports { result[i] == is_among_six_zeros(due, due_reports) }

  var zeros = Set<(Int, Int)>()
  for at, due in due_reports {
    invariant every id: Int, month: Int {
      zeros.has((id, month)) == has_zero(due_reports[..at], id, month)
    }

    if due.report?.visits == 0 { zeros.add((due.facility.id, due.month)) }
  }

  due_reports.map(
    due => due.report?.visits == 0
      and quarter_of(due.month).compared_months().all(month => zeros.has((due.facility.id, month)))
  )
}
