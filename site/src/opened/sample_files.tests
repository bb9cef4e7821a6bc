// Files for the tests to open, and ways to change them. A facility is given as it is in a row, such
// as "North,A". Months count from January of the first year, as the rules' do, so 0 is January 2023
// and 23 is December 2024.
pub const header: Text = "district,facility,year,month,reported"

pub const may_2024 = 16
pub const apr_jun_2023 = [3, 4, 5]
pub const apr_jun_2024 = [15, 16, 17]
pub const oct_dec_2023 = [9, 10, 11]
pub const oct_dec_2024 = [21, 22, 23]

// North's A, B, C and D report 100, 200, 300 and 400 visits a month, for all of 2023 and 2024.
pub fn plain_file() -> List<Text> {
  var lines: List<Text> = [header]
  for i, name in ["A", "B", "C", "D"] { lines += rows_for("North,{name}", _ => 100 * (i + 1)) }

  lines
}

// It has South's A too, which reports 1,000. It runs from March 2023 to August 2024, so only
// Apr–Jun can be compared.
pub fn small_file() -> List<Text> {
  var lines: List<Text> = [header]
  facilities = [
    ("North,A", 100), ("North,B", 200), ("North,C", 300), ("North,D", 400), ("South,A", 1000),
  ]
  for (facility, visits) in facilities { lines += rows_for(facility, _ => visits)[2..20] }

  lines
}

// The small file, less one report.
pub fn with_a_gap() -> List<Text> { without(small_file(), ["North,C"], [may_2024]) }

// The small file, with faults on the lines that the page calls 3, 4, 5 and 92.
pub fn with_four_bad_rows() -> List<Text> {
  var lines = small_file()
  lines[2] = "North,A,2023,4,-5"
  lines[3] = "North,A,2023,5,12.5"
  lines[4] = "North,A,2023,13,100"
  lines.push(lines[1])
  lines
}

// `cells` is all that follows the month: a figure, and perhaps a status.
pub fn row_for(facility: Str, month: Int, cells: Str, first_year: Int = 2023) -> Text {
  "{facility},{first_year + month / 12},{month % 12 + 1},{cells}"
}

// Returns a row for each of the 24 months.
pub fn rows_for(facility: Str, visits_in: fn(Int) -> Int) -> List<Text> {
  List.filled_by(24, month => row_for(facility, month, "{visits_in(month)}"))
}

pub fn with_figure(lines: [Text], facility: Str, months: [Int], cells: Str) -> List<Text> {
  var changed: List<Text> = lines
  for month in months {
    changed[position_of(lines, facility, month)] = row_for(facility, month, cells)
  }

  changed
}

pub fn without(lines: [Text], facilities: [Str], months: [Int]) -> List<Text> {
  var kept: List<Text> = lines
  for facility in facilities {
    for month in months { _ = kept.remove(position_of(kept, facility, month)) }
  }

  kept
}

// A change that found no row would leave a test checking nothing.
fn position_of(lines: [Text], facility: Str, month: Int) -> Int {
  start = row_for(facility, month, "")
  expect lines.count(line => line.starts_with(start)) == 1
  lines.find_where(line => line.starts_with(start)) else panic("one line was counted")
}

expect plain_file().size == 97 and plain_file()[70] == "North,C,2024,10,300"
expect small_file().size == 91 and small_file()[1] == "North,A,2023,3,100"
