// The page covers two years, so that a quarter can be compared with the same season a year earlier.

pub const month_count = 24
pub const first_year = 2025

const month_names = [
  "January", "February", "March", "April", "May", "June",
  "July", "August", "September", "October", "November", "December",
]

// Months count from January of the first year.
pub type Month = Int where 0 <= it < month_count

pub fn year_of(month: Month) -> Int { first_year + month / 12 }

pub fn short_name(month: Month) -> Text { month_names[month % 12].first_bytes(3) }

pub fn full_name(month: Month) -> Text { "{month_names[month % 12]} {year_of(month)}" }

// A quarter of the second year.
pub table Quarter | start: Month | label: Str {
  first           | 12           | "Jan–Mar"
  second          | 15           | "Apr–Jun"
  third           | 18           | "Jul–Sep"
  fourth          | 21           | "Oct–Dec"
}

pub fn Quarter.months(self) -> List<Month> { [@start, @start + 1, @start + 2] }

pub fn Quarter.months_a_year_before(self) -> List<Month> { [@start - 12, @start - 11, @start - 10] }

pub fn Quarter.compared_months(self) -> List<Month> {
  // They're this quarter of each of the two years.
  claim every month: Month { result.has(month) == (month % 12 / 3 == Int(self)) }

  @months_a_year_before() + @months()
}

pub fn Quarter.compares(self, month: Month) -> Bool { @compared_months().has(month) }

expect full_name(0) == "January 2025" and full_name(23) == "December 2026"
expect short_name(20) == "Sep"
expect Quarter.fourth.compared_months() == [9, 10, 11, 21, 22, 23]
expect Quarter.first.compared_months() == [0, 1, 2, 12, 13, 14]
