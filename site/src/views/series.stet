// The three trends, as the page names them.
import ../rules/timeline { Point }

pub table Series | label: Str {
  reported       | "As reported"
  steady         | "Reported throughout"
  estimated      | "Gaps estimated"
}

pub fn Series.value_at(self, point: Point) -> Int? {
  match self {
    :reported => point.reported
    :steady => point.steady
    :estimated => point.with_estimates
  }
}
