// The terms that the claims are written in. Nothing here runs, or calls code that does, so a slip
// in the code can't change what a claim means.
import ./calendar { Quarter }
import ./figures { Figure }

// Months count from January of the first year.
pub spec fn start_of(quarter: Quarter) -> Int { 12 + 3 * Int(quarter) }

pub spec fn month_of(figures: [Figure], month: Int) -> [Figure] {
  figures.filter(figure => figure.month == month)
}

pub spec fn quarter_from(figures: [Figure], start: Int) -> [Figure] {
  figures.filter(figure => start <= figure.month < start + 3)
}

pub spec fn steady_ones(figures: [Figure]) -> [Figure] {
  figures.filter(figure => is_steady(figure.facility.id, figures))
}

pub spec fn is_steady(id: Int, figures: [Figure]) -> Bool {
  every figure in figures { figure.facility.id != id or figure.reading is :usable(_, _) }
}

// Both years' figures for a quarter.
pub spec fn compared_in(figures: [Figure], quarter: Quarter) -> [Figure] {
  figures.filter(figure => figure.month % 12 / 3 == Int(quarter))
}

// A dormant facility counts on neither side of a share.
pub spec fn usual_volume(figures: [Figure]) -> Int {
  figures.sum(figure => if figure.is_dormant { 0 } else { figure.usual })
}

pub spec fn covered_volume(figures: [Figure]) -> Int {
  figures.sum(figure => if figure.reading is :usable(_, _) and not figure.is_dormant {
    figure.usual
  } else {
    0
  })
}

// The facilities that reported throughout hold 25% or more of the quarter's usual volume.
pub spec fn has_enough_steady(figures: [Figure], quarter: Quarter) -> Bool {
  4 * usual_volume(compared_in(steady_ones(figures), quarter))
    >= usual_volume(compared_in(figures, quarter))
}

pub spec fn is_silent(figures: [Figure]) -> Bool {
  every figure in figures { figure.reading is :missing(_) }
}

pub spec fn has_gap(figures: [Figure]) -> Bool {
  any figure in figures { figure.reading is :missing(_) }
}

pub spec fn has_typo(figures: [Figure]) -> Bool {
  any figure in figures { figure.reading is :doubted(_, _) }
}

// What was sent, as it was typed. No estimate comes into it.
pub spec fn as_reported(figures: [Figure]) -> Int? {
  if is_silent(figures) { none } else { figures.sum(visits_sent) }
}

// The usable reports, and an estimate in place of each of the others.
pub spec fn as_estimated(figures: [Figure]) -> Int { figures.sum(likely_visits) }

pub spec fn visits_sent(figure: Figure) -> Int {
  match figure.reading {
    :usable(visits, _) | :doubted(visits, _) => visits
    :missing(_) => 0
  }
}

pub spec fn visits_in_gap(figure: Figure) -> Int {
  if figure.reading is :missing(estimate) { estimate } else { 0 }
}

pub spec fn visits_for_typo(figure: Figure) -> Int {
  if figure.reading is :doubted(typed, estimate) { estimate - typed } else { 0 }
}

pub spec fn likely_visits(figure: Figure) -> Int {
  match figure.reading {
    :usable(visits, _) => visits
    :doubted(_, estimate) | :missing(estimate) => estimate
  }
}

// `change` is the rise from `before` to `after`, to the nearest tenth of a percent. Halves round
// up.
pub spec fn is_change(change: Int, before: Int, after: Int) -> Bool {
  before > 0 and -before < 2 * (change * before - 1000 * (after - before)) <= before
}
