// The chart's geometry. The drawing is stretched to fit, so these units aren't pixels.

pub const height = 240
pub const month_width = 40

// An axis that starts at zero, so that a small fall looks small.
pub data Axis { step: Int, top: Int } where top > 0

pub fn Axis.reaching(highest: Int) -> Axis {
  var power = 1
  loop {
    for multiple in [1, 2, 5] {
      step = multiple * power
      if step * 7 > highest { return Axis { step, top: (highest / step + 1) * step } }
    }

    power *= 10
  }
}

pub fn Axis.ticks(self) -> List<Int> { List.filled_by(@top / @step + 1, i => i * @step) }

// Eight digits wouldn't fit beside the chart on a phone.
pub fn Axis.label(self, tick: Int) -> Text {
  if @top >= 10_000_000 and tick > 0 {
    "{(tick / 1_000_000).with_commas()}M"
  } else {
    tick.with_commas()
  }
}

pub fn Axis.percent_up(self, visits: Int) -> F64 { F64(visits) * 100.0 / F64(@top) }

// Returns an SVG path through each month's value, with a break where there's none.
pub fn Axis.curve(self, values: [Int?]) -> Text {
  var path = ""
  for month, value in values {
    visits = value else continue
    is_joined = month > 0 and values[month - 1] is not none
    path += "{if is_joined { "L" } else { "M" }}{@position(month, visits)}"
  }

  path
}

// Returns an SVG path round the space between two curves, wherever both are drawn.
pub fn Axis.band(self, lower: [Int?], upper: [Int?]) -> Text {
  var path = ""
  for month in 1..lower.size {
    (some(a), some(b)) = (lower[month - 1], lower[month]) else continue
    (some(c), some(d)) = (upper[month], upper[month - 1]) else continue
    path += "M{@position(month - 1, a)}L{@position(month, b)}"
    path += "L{@position(month, c)}L{@position(month - 1, d)}Z"
  }

  path
}

fn Axis.position(self, month: Int, visits: Int) -> Text {
  y = F64(height) * F64(@top - visits) / F64(@top)
  "{month * month_width + month_width / 2},{y.to_fixed(1)}"
}

expect Axis.reaching(118_000).ticks() == [0, 20_000, 40_000, 60_000, 80_000, 100_000, 120_000]
expect Axis.reaching(0).ticks() == [0, 1]
expect Axis.reaching(7_999_999).label(2_000_000) == "2,000,000"
expect Axis.reaching(8_000_000).label(2_000_000) == "2M"

test "a curve goes down to a zero, and breaks at a gap" {
  axis = Axis { step: 50, top: 100 }
  expect axis.curve([100, 0, none, 50, 50]) == "M20,0.0L60,240.0M140,120.0L180,120.0"
  expect axis.band([50, 0, none], [50, 100, 100]) == "M20,120.0L60,240.0L60,0.0L20,120.0Z"
}
