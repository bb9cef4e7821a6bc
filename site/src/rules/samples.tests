// Small figures for the rules' tests.
import ./calendar { Month }
import ./figures { Figure, Reading, Visits }
import ./places { District, Facility, Volume }

pub fn clinic(id: Int, district: District = :dale) -> Facility {
  Facility { id, name: "Clinic {id}", district, kind: :clinic }
}

pub fn sent(visits: Visits) -> Reading { :usable(visits, :on_time) }

pub fn sample(
  id: Int,
  reading: Reading,
  month: Month = 0,
  usual: Volume = 100,
  district: District = :dale,
) -> Figure {
  Figure { facility: clinic(id, district), month, usual, reading }
}
