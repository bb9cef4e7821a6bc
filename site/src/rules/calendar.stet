// The page covers two years, so that a quarter can be compared with the same season a year earlier.

pub const month_count = 24

const month_names = [
  "January", "February", "March", "April", "May", "June",
  "July", "August", "September", "October", "November", "December",
]

// Months count from January of the first year.
pub type Month = Int where 0 <= it < month_count

// The months that the figures cover. Any other month isn't a gap, since no report was due.
pub data Period { first_year: Int, first: Month, last: Month } where first <= last

pub fn Period.month_count(self) -> Size { @last - @first + 1 }

pub fn Period.months(self) -> List<Month> {
  claim result.size == @last - @first + 1 and every i, month in result { month == @first + i }

  List.filled_by(@month_count(), i => @first + i)
}

pub fn Period.year_of(self, month: Month) -> Int { @first_year + month / 12 }

// Returns the quarters that can be compared, earliest first.
pub fn Period.quarters(self) -> List<Quarter> {
  claim every quarter: Quarter {
    result.has(quarter)
      == every month: Month { month % 12 / 3 != Int(quarter) or @first <= month <= @last }
  }

  Quarter.all.filter(quarter => @first <= quarter.start - 12 and quarter.start + 2 <= @last)
}

pub fn short_name(month: Month) -> Text { month_names[month % 12].first_bytes(3) }

pub fn Period.full_name(self, month: Month) -> Text {
  "{month_names[month % 12]} {@year_of(month)}"
}

// A quarter of the second year.
pub table Quarter | start: Month | label: Str {
  first           | 12           | "Jan–Mar"
  second          | 15           | "Apr–Jun"
  third           | 18           | "Jul–Sep"
  fourth          | 21           | "Oct–Dec"
}

// A month of the first year gets the quarter that it's compared in.
pub fn quarter_of(month: Month) -> Quarter { Quarter.all[month % 12 / 3] }

pub fn Quarter.months(self) -> List<Month> { [@start, @start + 1, @start + 2] }

pub fn Quarter.months_a_year_before(self) -> List<Month> { [@start - 12, @start - 11, @start - 10] }

pub fn Quarter.compared_months(self) -> List<Month> {
  // They're this quarter of each of the two years.
  claim every month: Month { result.has(month) == (month % 12 / 3 == Int(self)) }

  @months_a_year_before() + @months()
}

pub fn Quarter.compares(self, month: Month) -> Bool { @compared_months().has(month) }

expect short_name(20) == "Sep"
expect Quarter.fourth.compared_months() == [9, 10, 11, 21, 22, 23]
expect Quarter.first.compared_months() == [0, 1, 2, 12, 13, 14]

test "a period names its months, and has just the quarters that it covers in both years" {
  period = Period { first_year: 2023, first: 2, last: 19 }
  expect period.months().map(month => period.full_name(month))[9..11]
    == ["December 2023", "January 2024"]
  expect period.quarters() == [:second]
  expect Period { ..period, first: 3, last: 20 }.quarters() == [:second, :third]
  expect Period { ..period, last: 16 }.quarters() == []
}
