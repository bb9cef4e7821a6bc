import ./calendar { Month }
import ./places { District }
import ./samples { clinic, dale, hula, sent }

fn due(id: Int, month: Month, visits: Visits?, district: District = dale) -> DueReport {
  DueReport {
    facility: clinic(id, district),
    month,
    report: visits.map(count => Report { visits: count, arrival: :on_time }),
  }
}

// Returns what's made of a report from a facility that usually has 200 visits.
fn reading_for(report: Report) -> Reading {
  assess([due(1, 0, 200), DueReport { facility: clinic(1), month: 12, report }])[1].reading
}

// Three facilities that usually have 100 visits, and then have these.
fn neighbors(first_id: Int, district: District, visits: [Visits]) -> List<DueReport> {
  var due_reports = List<DueReport>()
  for i, count in visits {
    due_reports.push(due(first_id + i, 0, 100, district))
    due_reports.push(due(first_id + i, 12, count, district))
  }

  due_reports
}

// Returns what's made of a gap at a facility in Dale that usually has 1,000 visits.
fn gap_among(others: [DueReport]) -> Reading {
  var due_reports: List<DueReport> = [due(1, 12, none), due(1, 0, 1000)]
  due_reports.extend(others)
  assess(due_reports)[0].reading
}

test "the usual volume ignores gaps, closures, a wild figure and the second year" {
  figures = assess([
    due(1, 0, 190), due(1, 1, 2100), due(1, 2, 200), due(1, 3, none), due(1, 4, none),
    due(1, 5, 0), due(1, 12, 90), due(1, 13, 90),
  ])
  expect figures[0].usual == 200
}

test "with no working month in the first year, the usual volume comes from the second" {
  figures = assess([due(1, 0, 0), due(1, 1, none), due(1, 12, 50), due(1, 13, 0), due(1, 14, 70)])
  expect figures[1].usual == 60 and figures[1].reading == :missing(60)
}

test "a facility with no working month takes the median of the facilities that have one" {
  figure = assess([
    due(1, 0, none), due(1, 12, 0), due(2, 0, 0), due(3, 1, 100), due(3, 2, 100),
    due(3, 3, 100), due(4, 12, 300), due(5, 1, 9000, hula),
  ])[0]
  expect figure.usual == 300 and figure.reading == :missing(300)
}

test "a gap has some weight even if nobody ever had a visit" {
  expect assess([due(1, 0, none), due(2, 0, 0)])[0].reading == :missing(1)
}

test "a figure is doubted from four times the usual volume, and from a quarter of it" {
  expect reading_for(Report { visits: 799, arrival: :on_time }) == sent(799)
  expect reading_for(Report { visits: 800, arrival: :on_time }) == :doubted(800, 200)
  expect reading_for(Report { visits: 51, arrival: :on_time }) == sent(51)
  expect reading_for(Report { visits: 50, arrival: :late }) == :doubted(50, 200)
}

test "a zero and a figure from a phone call are believed" {
  expect reading_for(Report { visits: 0, arrival: :on_time }) == sent(0)
  expect reading_for(Report { visits: 2000, arrival: :by_phone }) == :usable(2000, :by_phone)
}

test "a gap follows the middle facility of its own district" {
  expect gap_among(neighbors(2, dale, [90, 30, 70]) + neighbors(5, hula, [120, 130, 140]))
    == :missing(700)
}

test "a gap follows the region if its district has too few usable reports" {
  expect gap_among(neighbors(2, dale, [60, 70, 900]) + neighbors(5, hula, [120, 130, 140]))
    == :missing(1200)
}

test "neighbors that closed don't drag a gap down to zero, or toward it" {
  expect gap_among(neighbors(2, dale, [0, 0, 0, 0, 90, 60, 70])) == :missing(700)
  expect gap_among(neighbors(2, dale, [0, 0, 0, 90, 60, 70])) == :missing(700)
  expect gap_among(neighbors(2, dale, [90, 0, 70]) + neighbors(5, hula, [120, 130, 140]))
    == :missing(1200)
  expect gap_among(neighbors(2, dale, [0, 0, 0])) == :missing(1000)
}

test "a tiny facility's gap isn't rounded down to zero" {
  var due_reports: List<DueReport> = [due(1, 12, none), due(1, 0, 1)]
  due_reports.extend(neighbors(2, dale, [30, 30, 30]))
  expect assess(due_reports)[0].reading == :missing(1)
}

test "a gap is the usual volume if nobody else reported" { expect gap_among([]) == :missing(1000) }

test "a new level that lasts three months is never estimated away, however far it is from the old" (
  before: u16,
  after: u16,
) {
  start = each(0, 5, 10, 11, 21)
  figures = assess(List.filled_by(24, month => {
    due(1, month, if start <= month < start + 3 { after } else { before })
  }))

  expect figures.all(figure => figure.is_usable())
}

test "a run's figures show how busy their district was, as any usable figure does" {
  var others = List<DueReport>()
  for id in 2..5 {
    others += [due(id, 0, 100), due(id, 12, 20), due(id, 13, 20), due(id, 14, 20)]
  }

  expect gap_among(others) == :missing(200)
}
