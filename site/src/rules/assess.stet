// Turns each report that was due into a figure. The modules that it imports find the figure's usual
// volume, whether it's doubted or dormant, and its estimate.
import ./dormancy { dormant_in }
import ./doubts { doubts_in }
import ./estimates { Paces, estimate_for }
import ./figures { Figure, Reading, Visits }
import ./meaning { is_among_six_zeros, is_believable, is_lasting, is_median, telling_months }
import ./reports { DueReport, Report }
import ./usuals { Usuals, own_volumes }

pub fn assess(due_reports: [DueReport]) -> List<Figure> {
  // Every report is passed on just as it was sent, and none is made up for a gap.
  claim result.size == due_reports.size
  claim every i, due in due_reports {
    result[i].facility == due.facility
      and result[i].month == due.month
      and result[i].reported() == due.report?.visits
  }

  // Nor does a gap come back as a zero by way of its estimate.
  claim every figure in result { figure.estimate() != 0 }

  // A gap is missing, and a zero is usable.
  claim every i, due in due_reports { (result[i].reading is :missing(_)) == (due.report is none) }
  claim every i, due in due_reports {
    if due.report is some(sent) and sent.visits == 0 {
      result[i].reading == :usable(0, sent.arrival)
    }
  }

  // A report is doubted just when it's neither believable by itself nor part of a run.
  claim every i, due in due_reports {
    if due.report is some(sent) {
      spec is_believed =
        is_believable(sent, result[i].usual) or is_lasting(due, result[i].usual, due_reports)
      match result[i].reading {
        :usable(visits, arrival) =>
          visits == sent.visits and arrival == sent.arrival and is_believed
        :doubted(typed, _) => typed == sent.visits and not is_believed
        :missing(_) => false
      }
    }
  }

  // Only six reported zeros take a facility out of a quarter's shares, and they always do.
  claim every i, due in due_reports { result[i].is_dormant == is_among_six_zeros(due, due_reports) }

  // A gap never counts toward a facility's usual volume, and a second-year figure does only if the
  // first year has none. A facility with no working month takes the median of those that have one.
  spec own = own_volumes(due_reports)
  claim every figure in result {
    spec months = telling_months(due_reports, figure.facility.id)
    if months.is_empty() {
      own.is_empty() or is_median(figure.usual, own.values())
    } else {
      is_median(figure.usual, months)
    }
  }

  usuals = Usuals(due_reports)
  doubts = doubts_in(due_reports, usuals)
  dormant = dormant_in(due_reports)
  paces = Paces(due_reports, usuals, doubts)
  List.filled_by(due_reports.size, i => {
    due = due_reports[i]
    usual = usuals.at(due.facility)
    estimate = estimate_for(usual, paces.percent(due.facility.district, due.month))
    Figure {
      facility: due.facility,
      month: due.month,
      usual,
      reading: reading_of(due.report, doubts[i], estimate),
      is_dormant: dormant[i],
    }
  })
}

fn reading_of(report: Report?, is_doubted: Bool, estimate: Visits) -> Reading {
  claim (result is :missing(_)) == (report is none)

  sent = report else return :missing(estimate)
  if is_doubted { :doubted(sent.visits, estimate) } else { :usable(sent.visits, sent.arrival) }
}
