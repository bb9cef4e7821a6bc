// What each square of the reporting grid shows.
import ../rules/calendar { Month, Period }
import ../rules/coverage { Bar, coverage_of }
import ../rules/figures { Figure, Reading, at_facility, by_district, facilities_in, in_month }
import ../rules/places { District, Facility }
import ./pager { page_of, rows_a_page }
import ./words

pub type Shade =
  | complete
  | small_gap
  | large_gap
  | too_little
  | missing
  | doubted
  | late
  | zero
  | phoned

pub data Square { key month: Month, shade: Shade, mark: Text, has_doubts: Bool, description: Text }

// A row is about one facility in its place, or else about the whole place.
pub data GridRow { label: Text, place: District?, facility_id: Int?, squares: List<Square> }

// The first row is the place itself. The rest are the region's districts, or a page of a district's
// facilities.
pub fn rows_for(
  name: Str,
  place: District?,
  figures: [Figure],
  period: Period,
  bar: Bar,
  page: Int,
) -> List<GridRow> {
  var rows: List<GridRow> = [place_row(name, place, figures, period, bar)]
  if place is none {
    for district, own in by_district(figures) {
      rows.push(place_row(district.name, district, own, period, bar))
    }
  } else {
    for facility in page_of(facilities_in(figures), page, rows_a_page) {
      rows.push(facility_row(facility, figures, period))
    }
  }

  rows
}

fn place_row(label: Str, place: District?, figures: [Figure], period: Period, bar: Bar) -> GridRow {
  squares = period.months().map(month => place_square(label, month, figures, period, bar))
  GridRow { label, place, facility_id: none, squares }
}

fn place_square(name: Str, month: Month, figures: [Figure], period: Period, bar: Bar) -> Square {
  due = in_month(figures, month)
  covered = coverage_of(due)
  shade = shade_for(covered, bar)
  Square {
    month,
    shade,
    mark: coverage_mark(covered),
    has_doubts: due.any(figure => figure.is_doubted()),
    description: "{name}, {period.full_name(month)}: {covered}% of the usual volume is covered",
  }
}

// A bare 0 is kept for a reported zero.
fn coverage_mark(covered: Int) -> Text {
  match covered {
    100 => ""
    0 => "0%"
    else => "{covered}"
  }
}

fn shade_for(covered: Int, bar: Bar) -> Shade {
  if covered < bar { return :too_little }
  match covered {
    100 => :complete
    90..=99 => :small_gap
    else => :large_gap
  }
}

fn facility_row(facility: Facility, figures: [Figure], period: Period) -> GridRow {
  squares = at_facility(figures, facility.id).map(figure => facility_square(figure, period))
  GridRow { label: facility.name, place: facility.district, facility_id: facility.id, squares }
}

fn facility_square(figure: Figure, period: Period) -> Square {
  (shade, mark) = look_of(figure.reading)
  description =
    "{figure.facility.name}, {period.full_name(figure.month)}: {words.status(figure.reading)}"
  Square { month: figure.month, shade, mark, has_doubts: figure.is_doubted(), description }
}

table look_of(reading: Reading) -> (Shade, Str) {
  :missing(_)           => (:missing, "?")
  :usable(0, _)         => (:zero, "0")
  :usable(_, :late)     => (:late, "L")
  :usable(_, :by_phone) => (:phoned, "✓")
  :usable(_, :on_time)  => (:complete, "")
  :doubted(_, _)        => (:doubted, "!")
}

expect [100, 90, 89, 70, 69].map(covered => shade_for(covered, 70))
  == [:complete, :small_gap, :large_gap, :large_gap, :too_little]
