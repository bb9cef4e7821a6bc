// The terms that the claims are written in. Nothing here runs, or calls code that does, so a slip
// in the code can't change what a claim means.
import ./figures { Figure }

pub spec fn month_of(figures: [Figure], month: Int) -> [Figure] {
  figures.filter(figure => figure.month == month)
}

pub spec fn steady_ones(figures: [Figure]) -> [Figure] {
  figures.filter(figure => is_steady(figure.facility.id, figures))
}

pub spec fn is_steady(id: Int, figures: [Figure]) -> Bool {
  every figure in figures { figure.facility.id != id or figure.reading is :usable(_, _) }
}

pub spec fn is_silent(figures: [Figure]) -> Bool {
  every figure in figures { figure.reading is :missing(_) }
}

// What was sent, as it was typed. No estimate comes into it.
pub spec fn as_reported(figures: [Figure]) -> Int? {
  if is_silent(figures) { none } else { figures.sum(visits_sent) }
}

// The usable reports, and an estimate in place of each of the others.
pub spec fn as_estimated(figures: [Figure]) -> Int { figures.sum(likely_visits) }

pub spec fn visits_sent(figure: Figure) -> Int {
  match figure.reading {
    :usable(visits, _) | :doubted(visits, _) => visits
    :missing(_) => 0
  }
}

pub spec fn likely_visits(figure: Figure) -> Int {
  match figure.reading {
    :usable(visits, _) => visits
    :doubted(_, estimate) | :missing(estimate) => estimate
  }
}
