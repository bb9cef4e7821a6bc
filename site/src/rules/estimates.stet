// Estimates a missing or doubted report, from its usual volume and how busy its neighbors were.
import ./calendar { Month }
import ./figures { Visits }
import ./medians { medians }
import ./places { District, Volume }
import ./reports { DueReport }
import ./usuals { Usuals }

// With fewer neighbors than this, one odd facility would decide the estimate.
pub const least_neighbors = 3

// The facility is taken to have stayed open, so even a tiny one isn't rounded down to zero.
pub fn estimate_for(usual: Volume, percent: Int) -> Visits { max(1, (usual * percent + 50) / 100) }

// How busy the facilities that did report were, as the median percentage of their usual volumes.
// One that sent a zero was closed, which says nothing about how busy an open one would be.
pub type Paces { by_district: Map<(District, Month), Int>, by_month: Map<Month, Int> }

pub fn Paces.new(due_reports: [DueReport], usuals: Usuals, doubts: [Bool]) -> Paces {
  var by_district = Map<(District, Month), List<Int>>(), by_month = Map<Month, List<Int>>()
  for i, due in due_reports {
    report = due.report else continue
    usual = usuals.at(due.facility)
    if report.visits == 0 or doubts[i] { continue }
    percent = (report.visits * 100 + usual / 2) / usual
    by_district.get_or_insert((due.facility.district, due.month), []).push(percent)
    by_month.get_or_insert(due.month, []).push(percent)
  }

  Paces {
    by_district: medians(by_district, least_neighbors),
    by_month: medians(by_month, least_neighbors),
  }
}

pub fn Paces.percent(self, district: District, month: Month) -> Int {
  @by_district.get((district, month)) else @by_month.get(month) else 100
}
