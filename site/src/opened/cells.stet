// Reads one cell of the analyst's file, or a figure that they've typed.
import csv
import unicode
import ../rules/figures { Arrival, Visits }

pub type Count = Visits where it <= 1_000_000

pub const count_rule = "a whole number from 0 to 1,000,000"

pub fn count_from(text: Str) -> Count? {
  groups = unicode.trim(text).split(',').list()

  // A comma anywhere else may be a decimal point, as in 12,5 or 0,125.
  if groups.size > 1 {
    is_grouped = groups[0].size is 1..=3 and groups[1..].all(group => group.size == 3)
    if not is_grouped or groups[0].starts_with("0") { return none }
  }

  Count.of(try groups.join("").bytes.parse_digits(10))
}

// The download puts a ' before a name that a spreadsheet would run as a formula.
pub fn name_from(text: Str) -> Text { unicode.trim(csv.unescape_formula(unicode.trim(text))) }

pub fn arrival_from(status: Str) -> Arrival {
  match status.lower_ascii()[..] {
    "late" => :late
    "by phone" => :by_phone
    else => :on_time
  }
}
