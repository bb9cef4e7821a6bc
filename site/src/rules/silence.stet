// How much of a verdict depends on facilities that sent nothing having stayed open.
import ./calendar { Quarter }
import ./figures { Figure, facilities_in, in_months }
import ./meaning { as_estimated, quarter_from, start_of, visits_in_gap }
import ./trends { Comparison, compare }

// The percentage of the earlier quarter's visits from which the later one's gaps get a warning.
pub const notable_silence = 5

// The facilities with a missing report in the later quarter, and the visits estimated for those
// reports.
pub data Silence { facilities: Int, visits: Int }

pub spec fn is_silence(found: Silence?, figures: [Figure], quarter: Quarter) -> Bool {
  earlier = quarter_from(figures, start_of(quarter) - 12)
  later = quarter_from(figures, start_of(quarter))
  if 20 * later.sum(visits_in_gap) < as_estimated(earlier) { return found is none }
  found is some(silence)
    and silence.visits == later.sum(visits_in_gap)
    and silence.facilities
      == facilities_in(later.filter(figure => figure.reading is :missing(_))).size
}

// Returns none if the gaps are too small for a verdict to rest on.
pub fn silence_in(figures: [Figure], quarter: Quarter) -> Silence? {
  claim is_silence(result, figures, quarter)

  Comparison { before, after } = compare(figures, quarter)
  if after.gap_estimate * 100 < before.with_estimates() * notable_silence { return none }
  due = in_months(figures, quarter.months())
  gaps = due.filter(figure => figure.is_missing())
  prove gaps == due.filter(figure => figure.reading is :missing(_))
  Silence { facilities: facilities_in(gaps).size, visits: after.gap_estimate }
}
