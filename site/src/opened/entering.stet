// The figures that the analyst has typed in. They lie over the file's, which never change.
import ../calls { Call }
import ../rules/figures { Visits }
import ../rules/places { Facility }
import ../rules/reports { DueReport, Report }
import ./cells { Count }

// `replaced` is the file's own figure, or none for a missing report.
pub data Entry { facility: Facility, visits: Count, replaced: Visits? }

pub fn with_entries(due_reports: [DueReport], entries: Map<Call, Entry>) -> List<DueReport> {
  // An entry is a report by phone for its own facility and month, and changes nothing else.
  claim result.size == due_reports.size
  claim every i, due in due_reports {
    match entries.get(Call { facility_id: due.facility.id, month: due.month }) {
      some(entry) => result[i]
        == DueReport { ..due, report: Report { visits: entry.visits, arrival: :by_phone } }
      none => result[i] == due
    }
  }

  due_reports.map(due => {
    entry = entries.get(Call { facility_id: due.facility.id, month: due.month }) else return due
    DueReport { ..due, report: Report { visits: entry.visits, arrival: :by_phone } }
  })
}
