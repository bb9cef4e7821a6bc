// How much of the usual volume has a usable report. A hospital counts for more than a clinic.
import ./figures { Figure, reported_throughout }
import ./meaning { steady_ones, usual_volume }

// The least coverage at which a trend may be called. Nobody can set it below half.
pub type Bar = Int where 50 <= it <= 100

pub const default_bar: Bar = 70
pub const bar_step = 5

pub fn usual_part(figure: Figure) -> Int { figure.usual }

pub fn covered_part(figure: Figure) -> Int {
  claim result == if figure.reading is :usable(_, _) { figure.usual } else { 0 }

  if figure.is_usable() { figure.usual } else { 0 }
}

pub spec fn is_enough(figures: [Figure], bar: Bar) -> Bool {
  usual = figures.sum(figure => figure.usual)
  usual > 0 and figures.sum(covered_part) * 100 >= usual * bar
}

// Returns a percentage. It's rounded down, so that 69.9% is never shown as reaching a bar of 70%.
pub fn coverage_of(figures: [Figure]) -> Int {
  claim every bar: Bar { (result >= bar) == is_enough(figures, bar) }

  usual = figures.sum(usual_part)
  if usual <= 0 { 0 } else { figures.sum(covered_part) * 100 / usual }
}

// Returns the percentage of the usual volume that's at facilities that reported throughout, rounded
// down.
pub fn steady_share_of(figures: [Figure]) -> Int {
  spec whole = usual_volume(figures)
  spec part = usual_volume(steady_ones(figures))
  claim if whole > 0 { result * whole <= 100 * part < (result + 1) * whole } else { result == 0 }

  usual = figures.sum(usual_part)
  if usual <= 0 { 0 } else { reported_throughout(figures).sum(usual_part) * 100 / usual }
}
