// The ticket's small file, and ways to change it. Lines count from 1, as the page's do.
pub fn small_file() -> List<Text> {
  var lines: List<Text> = ["district,facility,year,month,reported"]
  facilities = [
    ("North,A", 100), ("North,B", 200), ("North,C", 300), ("North,D", 400), ("South,A", 1000),
  ]
  for (names, visits) in facilities {
    for month in 2..20 {
      lines.push("{names},{2023 + month / 12},{month % 12 + 1},{visits}")
    }
  }

  lines
}

// Replaces the one line that starts with `start`. An empty line is as good as none.
pub fn with_line(lines: [Text], start: Str, line: Str) -> List<Text> {
  expect lines.count(other => other.starts_with(start)) == 1
  lines.map(other => if other.starts_with(start) { Text(line) } else { other })
}

// The ticket's case 7.
pub fn with_four_bad_rows() -> List<Text> {
  var lines = small_file()
  lines[2] = "North,A,2023,4,-5"
  lines[3] = "North,A,2023,5,12.5"
  lines[4] = "North,A,2023,13,100"
  lines.push(lines[1])
  lines
}

expect small_file().size == 91 and small_file()[1] == "North,A,2023,3,100"
