test "a figure is read with or without its thousands commas" (count: Count) {
  expect count_from("{count}") == count and count_from(" {count.with_commas()}\u{a0}") == count
}

test "a figure runs from 0 to 1,000,000" {
  expect count_from("0") == 0 and count_from("1,000,000") == 1_000_000
  expect count_from("1000001") is none
}

test "nothing else is taken for a figure" {
  text = each(
    "",
    " ",
    "-5",
    "−1",
    "+5",
    "12.5",
    "1.000",
    "12,5",
    "0,125",
    "1,60",
    "1,6000",
    "1600,000",
    ",600",
    "1,",
    "1 600",
    "1e3",
    "n/a",
    "99999999999999999999",
  )
  expect count_from(text) is none
}
