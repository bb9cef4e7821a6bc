import csv
import random { Rng }
import ../invented/world { invent }
import ../rules/assess { assess }
import ../rules/figures { Figure, facilities_in }
import ../rules/spreadsheet { to_csv }
import ../sidama
import ./sample_files { header, may_2024, row_for, small_file, with_figure, without }

fn opened(lines: [Text]) -> Dataset { Dataset.read("small.csv", lines.join("\n")) }

fn reason_for(lines: [Text]) -> Text {
  _ = opened(lines) catch refusal { return refusal.reason }
  "taken"
}

test "the small file covers its own months, and opens on its one quarter" {
  dataset = opened(small_file())
  expect dataset.period == Period { first_year: 2023, first: 2, last: 19 }
  expect dataset.latest_quarter == :second and dataset.region_name == "small"
  expect dataset.due_reports.size == 90 and dataset.due_reports.all(due => due.report is not none)
}

test "an absent row and an empty figure are missing reports, and a zero isn't" {
  var lines = without(small_file(), ["North,C"], [may_2024])
  lines = with_figure(lines, "North,C", [17], "")
  lines = with_figure(lines, "North,C", [18], "0")
  gaps = opened(lines).due_reports.filter(due => due.report is none)
  expect gaps.map(gap => "{gap.facility.name} {gap.month}") == ["C 16", "C 17"]
}

test "a row with no figure still makes the file cover its month" {
  dataset = opened(small_file() + ["North,A,2024,9,"])
  expect dataset.latest_quarter == :third
    and dataset.due_reports.count(due => due.report is none) == 5
}

test "names show as first spelled, and districts go in order of name" {
  dataset = opened(
    small_file() + [
      " south ,E,2024,4,50",
      "SOUTH,e,2024,5,",
      "zone 10,A,2024,4,",
      "Zone 9,A,2024,4,",
      "east,A,2024,4,",
    ]
  )
  expect dataset.districts.map(district => district.name)
    == ["east", "North", "South", "Zone 9", "zone 10"]
  facilities =
    facilities_in(assess(dataset.due_reports)).filter(facility => facility.district.id == "3")
  expect facilities.map(facility => "{facility.district.name} {facility.name}")
    == ["South A", "South E"]
}

test "a file is refused without two consecutive years, a quarter or a figure above zero" {
  lines = small_file()
  expect reason_for([header]) == "It has no rows under its header."
  expect reason_for(lines.filter(line => not line.contains("2024")))
    == "Its rows are all from 2023, and have to be from exactly two consecutive years."
  expect reason_for(lines.map(line => line.replace("2024", "2025")))
    == "Its rows run from 2023 to 2025, and have to be from exactly two consecutive years."
  expect reason_for(lines.filter(line => not [6, 7, 8].any(month => line.contains("2024,{month}"))))
    == "It has no quarter to compare. It runs from March 2023 to May 2024, and has to cover all of the same quarter in both years."
  expect reason_for([header, "N,A,2023,1,0", "N,A,2024,3,"]) == "It has no figure above zero."
}

test "a file may have 60 districts and 1,000 facilities, and no more" {
  (districts, facilities, reason) = each(
    (60, 1000, "taken"),
    (61, 61, "It has 61 districts, and may have 60 at most."),
    (1, 1001, "It has 1,001 facilities, and may have 1,000 at most."),
  )
  rows = List.filled_by(facilities, i => row_for("D{i % districts},F{i}", i % 2 * 14, "5"))
  expect reason_for([header] + rows) == reason
}

test "the region is named after the file" {
  names = ["Amhara 2.1.CSV", "visits", "a.txt", ".csv"].map(name => without_extension(name))
  expect names == ["Amhara 2.1", "visits", "a.txt", ".csv"]
}

fn reopened(figures: [Figure], period: Period) -> List<Figure> {
  dataset = Dataset.read("again.csv", to_csv(figures, period))
  expect dataset.period == period
  assess(dataset.due_reports)
}

test "a scenario's download opens as the same figures" {
  (world, weeks) = (invent(each(1..=5)), each(0, 6))
  figures = assess(world.due_reports(weeks, world.possible_calls().keys()[..20]))
  expect to_csv(reopened(figures, sidama.period), sidama.period) == to_csv(figures, sidama.period)
}

test "a download whose blanks were filled with zeros is refused, for just its missing reports" {
  figures = assess(invent(each(1..=5)).due_reports(0, []))
  filled = to_csv(figures, sidama.period).replace(",,", ",0,")
  var blamed = List<Figure>()
  _ = Dataset.read("filled.csv", filled) catch refusal {
    blamed = refusal.bad_rows.map(bad => figures[bad.line - 2])
  }

  expect not blamed.is_empty() and blamed == figures.filter(figure => figure.is_missing())
}

// A spreadsheet would run some of these, so the download marks them.
const odd_names = [
  "A", "=1+1", "'=2", "''=3", "-x", "+y", "@z", "'Afar", "'007", "a, =b", "a,'=c", "say \"hi\"",
  "two\nlines", "two\r\n=lines", "ሲዳማ", "'\t=4", "' =5", "district",
]

fn odd_row(district: Str, facility: Str, month: Int, edit rng: Rng) -> List<Text> {
  figure = ["", "0", "1", "90", "100", "110", "400", "1,000,000"][rng.below(8)]

  // A zero that says it's missing would be refused.
  status = ["", "Late", "by phone", "missing"][rng.below(if figure == "0" { 3 } else { 4 })]
  [district, facility, "{2016 + month / 12}", "{month % 12 + 1}", figure, status]
}

test "any file's download opens as the same figures, whatever its names" (seed: u32) {
  var rng = random.new(seed), sheet = csv.Writer.for_programs(',')
  sheet.write_row(["district", "facility", "year", "month", "reported", "status"])
  sheet.write_row(["First", "A", "2016", "4", "100", ""])
  sheet.write_row(["First", "A", "2017", "6", "", ""])
  for district in rng.sample(odd_names, 3) {
    for facility in rng.sample(odd_names, rng.between(1, 4)) {
      for month in rng.sample(sidama.period.months(), rng.below(24)) {
        sheet.write_row(odd_row(district, facility, month, edit rng))
      }
    }
  }

  dataset = Dataset.read("odd.csv", sheet.take_text())
  figures = assess(dataset.due_reports)
  expect reopened(figures, dataset.period) == figures
}
