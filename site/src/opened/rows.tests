import random { Rng }
import ./sample_files { header, small_file, with_four_bad_rows }

fn refusal_of(text: Str) -> Refusal {
  _ = rows_in(text) catch refusal { return refusal }
  panic("the file was taken")
}

fn reasons(text: Str) -> List<Text> {
  refusal_of(text).bad_rows.map(bad => "{bad.line}: {bad.reason}")
}

test "columns come in any order, and capitals, spaces and other columns don't matter" {
  ending = each("\n", "\r\n", "\r")
  lines = [
    "\u{feff}Notes, REPORTED ,Month,notes,Year,Facility, Status,District",
    `x, "1,600" , 03 ,,2023, "Hill, upper" , By Phone , North `,
    "",
    " ,,,,,,,",
    "x,0,4,,2023,A,LATE,North",
    "x, ,5,,2023,A,by phone,North",
    "x,7,6,,2023,A,missing,North",
  ]
  rows = rows_in(lines.join(ending))
  expect rows[0] == FileRow {
    line: 2,
    district: "North",
    facility: "Hill, upper",
    year: 2023,
    month: 3,
    report: Report { visits: 1600, arrival: :by_phone },
  }

  expect rows[1..].map(row => (row.line, row.report)) == [
    (5, some(Report { visits: 0, arrival: :late })),
    (6, none),
    (7, some(Report { visits: 7, arrival: :on_time })),
  ]
}

// Writes a cell with any capitals, spaces and quotes.
fn respelled(cell: Str, edit rng: Rng) -> Text {
  var text = ""
  for letter in cell.chars {
    text.add(if rng.chance(0.3) { "{letter}".upper_ascii() } else { "{letter}" })
  }

  (before, after) = (["", " ", "\u{a0}"][rng.below(3)], ["", " ", "\t"][rng.below(3)])
  if rng.chance(0.3) { "\"{before}{text}{after}\"" } else { "{before}{text}{after}" }
}

test "however it's spelled, a row that says missing never gives a zero, and no other is refused" (
  seed: u32,
) {
  var rng = random.new(seed)
  var text = "status,{header}\n"
  var expected = List<Int?>()
  var bad_lines = List<Int>()
  for month in 1..=rng.between(1, 4) {
    figure = ["", "0", "000", "1", "010"][rng.below(5)]
    status = ["missing", "missing", "", "on time", "late", "by phone", "not missing"][rng.below(7)]
    text.add("{respelled(status, edit rng)},N,A,2023,{month},{respelled(figure, edit rng)}\n")
    expected.push(figure.to_int())
    if status == "missing" and figure.to_int() == 0 { bad_lines.push(month + 1) }
  }

  if bad_lines.is_empty() {
    expect rows_in(text).map(row => row.report.map(sent => Int(sent.visits))) == expected
  } else {
    expect refusal_of(text).bad_rows.map(bad => bad.line) == bad_lines
  }
}

test "each bad row gets its line and its reason" {
  expect reasons(with_four_bad_rows().join("\n")) == [
    "3: The figure “-5” isn’t a whole number from 0 to 1,000,000.",
    "4: The figure “12.5” isn’t a whole number from 0 to 1,000,000.",
    "5: The month “13” isn’t from 1 to 12.",
    "92: This facility’s month was already given on line 2.",
  ]
}

test "a row needs its names, its year and just the header's cells" {
  expect reasons("{header}\n ,A,2023,3,1\nN,,2023,3,1\nN,A,,3,1\nN,A,2023,3,1,600\nN,A,2023,3") == [
    "2: The district has no name.",
    "3: The facility has no name.",
    "4: The year “” isn’t a whole number.",
    "5: It has 6 cells, and the header has 5. Put quotes round a cell that has a comma.",
    "6: It has 4 cells, and the header has 5.",
  ]
}

test "a month is given twice whatever its capitals, and even if a figure is empty or bad" {
  text = "{header}\nÉvora,A,2023,3,x\n éVORA , a ,2023,03,\nSouth,A,2023,3,1"
  expect refusal_of(text).bad_rows.map(bad => bad.line) == [2, 3]
}

test "lines are counted through a cell's line break, and past a misplaced quote" {
  text =
    "{header}\nN,\"A\nB\",2023,3,1\nN,A\"x,2023,3,1\nN,\"C,2023,3,1\nN,D,2023,0,1\nN,E,2023,1,1\n"
  expect refusal_of(text).bad_rows.map(bad => bad.line) == [4, 5, 6]
}

test "a row from a third year is the one that's blamed" {
  year = each(2022, 2025, 23, Int.max_value())
  expect reasons((small_file() + ["North,A,{year},12,100"]).join("\n"))
    == ["92: The year {year} isn’t 2023 or 2024, and a file has just two years."]
}

test "a header needs each column once" {
  (text, reason) = each(
    ("", "It has no header row."),
    ("district,facility,year,month", "Its header has no column named reported."),
    ("district,facility,reported", "Its header has no column named year or month."),
    (
      "district,facility,year,month,reported,Year",
      "Its header has more than one column named year.",
    ),
    ("dis\"trict\ndistrict,facility,year,month,reported", "Its header can’t be read."),
  )
  expect refusal_of(text).reason == reason
}
