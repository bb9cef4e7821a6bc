// The figures that the analyst has typed in. They lie over the file's, which never change.
import ../rules/assess { Call, Entry, Report }
import ../rules/figures { Visits }
import ../rules/places { Facility }
import ./cells { Count }

// `replaced` is the file's own figure, or none for a missing report.
pub data Answer { facility: Facility, visits: Count, replaced: Visits? }

pub fn with_answers(entries: [Entry], answers: Map<Call, Answer>) -> List<Entry> {
  // An answer is a report by phone for its own facility and month, and changes nothing else.
  claim result.size == entries.size
  claim every i, entry in entries {
    match answers.get(Call { facility_id: entry.facility.id, month: entry.month }) {
      some(answer) => result[i]
        == Entry { ..entry, report: Report { visits: answer.visits, arrival: :by_phone } }
      none => result[i] == entry
    }
  }

  entries.map(entry => {
    answer =
      answers.get(Call { facility_id: entry.facility.id, month: entry.month }) else return entry
    Entry { ..entry, report: Report { visits: answer.visits, arrival: :by_phone } }
  })
}
