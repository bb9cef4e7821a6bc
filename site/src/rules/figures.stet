// What's known about one facility in one month.
import ./calendar { Month }
import ./meaning { is_steady, month_of, steady_ones }
import ./places { District, Facility, Volume }

pub type Visits = Int where it >= 0

pub type Arrival = on_time | late | by_phone

// A missing report has no count of visits at all, so it can't be mistaken for a reported zero.
pub type Reading =
  | usable(visits: Visits, arrival: Arrival)
  | doubted(typed: Visits, estimate: Visits)
  | missing(estimate: Visits)

pub data Figure {
  facility: Facility,
  month: Month,
  usual: Volume,
  reading: Reading,
  // The facility reported zero in all six months of this month's quarter, three in each year.
  is_dormant: Bool,
} where not is_dormant or reading is :usable(0, _)

// Returns what the facility sent, even if that looks mistyped.
pub fn Figure.reported(self) -> Visits? {
  match @reading {
    :usable(visits, _) | :doubted(visits, _) => visits
    :missing(_) => none
  }
}

pub fn Figure.estimate(self) -> Visits? {
  match @reading {
    :usable(_, _) => none
    :doubted(_, estimate) | :missing(estimate) => estimate
  }
}

pub fn Figure.is_usable(self) -> Bool { @reading is :usable(_, _) }

pub fn Figure.is_doubted(self) -> Bool { @reading is :doubted(_, _) }

pub fn Figure.is_missing(self) -> Bool { @reading is :missing(_) }

pub fn in_district(figures: [Figure], district: District) -> List<Figure> {
  figures.filter(figure => figure.facility.district == district)
}

pub fn at_facility(figures: [Figure], id: Int) -> List<Figure> {
  figures.filter(figure => figure.facility.id == id)
}

// These two go through the figures once, where a filter for each place would be slow in a large
// file.
pub fn by_district(figures: [Figure]) -> Map<District, List<Figure>> {
  claim every district: District {
    (result.get(district) else []) == in_district(figures, district)
  }

  figures.group_by(figure => figure.facility.district)
}

pub fn by_facility(figures: [Figure]) -> Map<Int, List<Figure>> {
  claim every id: Int { (result.get(id) else []) == at_facility(figures, id) }

  figures.group_by(figure => figure.facility.id)
}

pub fn districts_in(figures: [Figure]) -> List<District> {
  // Each district is named once.
  claim every figure in figures {
    result.count(district => district == figure.facility.district) == 1
  }

  claim every district in result {
    any figure in figures { figure.facility.district == district }
  }

  var seen = Set<District>(), districts = List<District>()
  for figure in figures {
    invariant every other: District {
      districts.count(district => district == other) == Int(seen.has(other))
    }

    if seen.has(figure.facility.district) { continue }
    seen.add(figure.facility.district)
    districts.push(figure.facility.district)
  }

  districts
}

pub fn facilities_in(figures: [Figure]) -> List<Facility> {
  // Each facility is named once, whichever months it has figures for.
  claim every figure in figures {
    result.count(facility => facility.id == figure.facility.id) == 1
  }

  claim every facility in result {
    any figure in figures { figure.facility == facility }
  }

  var seen = Set<Int>(), facilities = List<Facility>()
  for figure in figures {
    invariant every id: Int {
      facilities.count(facility => facility.id == id) == Int(seen.has(id))
    }

    if seen.has(figure.facility.id) { continue }
    seen.add(figure.facility.id)
    facilities.push(figure.facility)
  }

  facilities
}

pub fn in_month(figures: [Figure], month: Month) -> List<Figure> {
  claim result == month_of(figures, month)

  figures.filter(figure => figure.month == month)
}

pub fn in_months(figures: [Figure], months: [Month]) -> List<Figure> {
  figures.filter(figure => months.has(figure.month))
}

// Keeps the facilities that have a usable report for every month.
pub fn reported_throughout(figures: [Figure]) -> List<Figure> {
  claim result == steady_ones(figures)

  var interrupted = Set<Int>()
  for figure in figures {
    if not figure.is_usable() { interrupted.add(figure.facility.id) }
  }

  prove every id: Int { interrupted.has(id) == not is_steady(id, figures) }
  figures.filter(figure => not interrupted.has(figure.facility.id))
}
