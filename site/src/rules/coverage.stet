// How much of the usual volume has a usable report. A hospital counts for more than a clinic.
import ./calendar { Quarter }
import ./figures { Figure, in_months, reported_throughout }
import ./meaning { compared_in, covered_volume, month_of, steady_ones, usual_volume }

// The least coverage at which a trend may be called. Nobody can set it below half.
pub type Bar = Int where 50 <= it <= 100

pub const default_bar: Bar = 70
pub const bar_step = 5

// A dormant facility's zeros say nothing about a trend, so it counts on neither side of a share.
fn usual_part(figure: Figure) -> Int {
  if figure.is_dormant { 0 } else { figure.usual }
}

fn covered_part(figure: Figure) -> Int {
  if figure.is_usable() { usual_part(figure) } else { 0 }
}

pub spec fn is_enough(figures: [Figure], bar: Bar) -> Bool {
  not figures.is_empty() and covered_volume(figures) * 100 >= usual_volume(figures) * bar
}

// Each of the six compared months has enough.
pub spec fn is_covered(figures: [Figure], quarter: Quarter, bar: Bar) -> Bool {
  every month in quarter.compared_months() { is_enough(month_of(figures, month), bar) }
}

// Returns a percentage. It's rounded down, so that 69.9% is never shown as reaching a bar of 70%.
pub fn coverage_of(figures: [Figure]) -> Int {
  claim every bar: Bar { (result >= bar) == is_enough(figures, bar) }

  if figures.is_empty() { return 0 }
  share(figures.sum(covered_part), figures.sum(usual_part))
}

// Returns the percentage of the quarter's usual volume that's at facilities that reported
// throughout, rounded down.
pub fn steady_share_of(figures: [Figure], quarter: Quarter) -> Int {
  spec whole = usual_volume(compared_in(figures, quarter))
  spec part = usual_volume(compared_in(steady_ones(figures), quarter))
  claim if whole > 0 { result * whole <= 100 * part < (result + 1) * whole } else { result == 100 }

  months = quarter.compared_months()
  steady = in_months(reported_throughout(figures), months)
  share(steady.sum(usual_part), in_months(figures, months).sum(usual_part))
}

// If every facility is dormant, nothing is lacking.
fn share(part: Int, whole: Int) -> Int {
  if whole == 0 { 100 } else { part * 100 / whole }
}
