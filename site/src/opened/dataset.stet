// The analyst's own figures, taken from a whole file.
import unicode
import extra/text_order
import ../rules/calendar { Month, Period, Quarter }
import ../rules/places { District, Facility }
import ../rules/reports { DueReport, Report }
import ./rows { FileRow, Refusal, rows_in }

pub const most_districts = 60
pub const most_facilities = 1000

// The districts are in order of name. `due_reports` has every covered month of every facility, a
// district at a time.
pub data Dataset {
  region_name: Text,
  period: Period,
  latest_quarter: Quarter,
  districts: List<District>,
  due_reports: List<DueReport>,
}

pub fn Dataset.read(file_name: Str, text: Str) -> Dataset fails Refusal {
  rows = rows_in(text)
  period = period_of(rows)
  latest_quarter = period.quarters().last() else fail Refusal {
    reason: "It has no quarter to compare. It runs from {period.full_name(period.first)} to {period.full_name(period.last)}, and has to cover all of the same quarter in both years.",
  }

  if not rows.any(row => (row.report?.visits else 0) > 0) {
    fail Refusal { reason: "It has no figure above zero." }
  }

  var districts = List<District>(), facilities = List<Facility>()
  var reports = Map<(Int, Month), Report>()
  for district_rows in by_district(rows) {
    // A district goes by its number, so that the address never holds its name.
    district = District { id: "{districts.size + 1}", name: district_rows[0].district }
    districts.push(district)
    for _, own_rows in district_rows.group_by(row => unicode.name_key(row.facility)) {
      id = facilities.size
      facilities.push(Facility { id, name: own_rows[0].facility, district })
      for row in own_rows {
        if row.report is some(report) { reports[(id, month_of(row, period.first_year))] = report }
      }
    }
  }

  keep_within(most_districts, districts.size, "districts")
  keep_within(most_facilities, facilities.size, "facilities")
  due_reports = due_reports_for(facilities, period, reports)
  Dataset {
    region_name: without_extension(file_name),
    period,
    latest_quarter,
    districts,
    due_reports,
  }
}

fn period_of(rows: [FileRow]) -> Period fails Refusal {
  // It runs from the earliest row to the latest, and every row is in one of its two years.
  spec months = rows.map(row => 12 * (row.year - result.first_year) + row.month - 1)
  claim if succeeds { months.has(result.first) and months.has(result.last) }
  claim if succeeds {
    every month in months { result.first <= month <= result.last }
  }

  years = Set.of(rows.map(row => row.year)).keys().sorted()
  if years.is_empty() { fail Refusal { reason: "It has no rows under its header." } }
  if years.size != 2 or years[1] - years[0] != 1 {
    found = if years.size == 1 {
      "are all from {years[0]}"
    } else {
      "run from {years[0]} to {years[years.size - 1]}"
    }

    fail Refusal { reason: "Its rows {found}, and have to be from exactly two consecutive years." }
  }

  covered = rows.map(row => month_of(row, years[0]))
  (some(first), some(last)) = (covered.min(), covered.max()) else panic("there are rows")
  Period { first_year: years[0], first, last }
}

fn month_of(row: FileRow, first_year: Int) -> Month { (row.year - first_year) * 12 + row.month - 1 }

// Each district's rows stay in the file's order, so the first has its first spelling.
fn by_district(rows: [FileRow]) -> List<List<FileRow>> {
  var groups = rows.group_by(row => unicode.name_key(row.district)).values()
  text_order.sort_by(edit groups, group => group[0].district)
  groups
}

fn keep_within(most: Int, count: Int, things: Str) fails Refusal {
  if count <= most { return }
  fail Refusal {
    reason: "It has {count.with_commas()} {things}, and may have {most.with_commas()} at most.",
  }
}

fn due_reports_for(
  facilities: [Facility],
  period: Period,
  reports: Map<(Int, Month), Report>,
) -> List<DueReport> {
  // No report is changed or made up, and a month that isn't covered is never a gap.
  claim every due in result {
    due.report == reports.get((due.facility.id, due.month))
      and period.first <= due.month <= period.last
  }

  // Every covered month is there, so an absent row is a missing report.
  claim every facility in facilities {
    every month in period.months() {
      result.has(DueReport { facility, month, report: reports.get((facility.id, month)) })
    }
  }

  months = period.months()
  facilities.flat_map(facility => months.map(month => DueReport {
    facility,
    month,
    report: reports.get((facility.id, month)),
  }))
}

fn without_extension(file_name: Str) -> Text {
  (stem, extension) = file_name.cut_last('.')
  if (extension else "").lower_ascii() == "csv" and not stem.is_blank() { stem } else { file_name }
}
