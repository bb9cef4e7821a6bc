// Ranks the figures that are worth chasing.
import ./figures { Figure }
import ./meaning { likely_visits, visits_sent }

// Returns the visits by which this figure may put the reported total out.
pub fn at_stake(figure: Figure) -> Int {
  claim result == (likely_visits(figure) - visits_sent(figure)).abs()

  match figure.reading {
    :usable(_, _) => 0
    :doubted(typed, estimate) => (typed - estimate).abs()
    :missing(estimate) => estimate
  }
}

pub fn most_important_first(figures: [Figure]) -> List<Figure> {
  claim is_permutation(result, figures.filter(figure => figure.reading is not :usable(_, _)))
  claim every i in 1..result.size { at_stake(result[i - 1]) >= at_stake(result[i]) }

  figures.filter(figure => not figure.is_usable()).sorted_by(figure => -at_stake(figure))
}

// Counts the facility's missing reports in a row, up to and including this one.
pub fn months_silent(figures: [Figure], gap: Figure) -> Int {
  heard = figures.filter(
    other => other.facility.id == gap.facility.id
      and other.month <= gap.month
      and not other.is_missing()
  )
  gap.month - (heard.map(other => Int(other.month)).max() else -1)
}
