// The plain file, in which North's A, B, C and D report 100, 200, 300 and 400 visits a month, and
// ways to change it. Months count from January 2023.
pub const last_quarter = [21, 22, 23]

pub fn plain_file() -> List<Text> {
  var lines: List<Text> = ["district,facility,year,month,reported"]
  for i, name in ["A", "B", "C", "D"] { lines += facility(name, _ => 100 * (i + 1)) }

  lines
}

pub fn facility(name: Str, visits_in: fn(Int) -> Int) -> List<Text> {
  List.filled_by(24, month => "{start_of(name, month)}{visits_in(month)}")
}

// `cells` replaces all that follows the month.
pub fn with_figure(lines: [Text], name: Str, months: [Int], cells: Str) -> List<Text> {
  lines.map(line => {
    month = months.first_where(other => line.starts_with(start_of(name, other))) else return line
    "{start_of(name, month)}{cells}"
  })
}

pub fn without(lines: [Text], names: [Str], months: [Int]) -> List<Text> {
  lines.filter(
    line => not names.any(name => months.any(month => line.starts_with(start_of(name, month))))
  )
}

fn start_of(name: Str, month: Int) -> Text { "North,{name},{2023 + month / 12},{month % 12 + 1}," }

expect plain_file().size == 97 and plain_file()[70] == "North,C,2024,10,300"
