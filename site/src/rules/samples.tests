// Small figures for the rules' tests.
import ./calendar { Month }
import ./figures { Figure, Reading, Visits }
import ./places { District, Facility, Volume }

pub const dale = District { id: "dale", name: "Dale" }
pub const hula = District { id: "hula", name: "Hula" }

pub fn clinic(id: Int, district: District = dale) -> Facility {
  Facility { id, name: "Clinic {id}", district }
}

pub fn sent(visits: Visits) -> Reading { :usable(visits, :on_time) }

pub fn sample(
  id: Int,
  reading: Reading,
  month: Month = 0,
  usual: Volume = 100,
  district: District = dale,
) -> Figure {
  Figure { facility: clinic(id, district), month, usual, reading, is_dormant: false }
}

// A facility that reports its usual volume, except in the months that are given.
pub fn history(id: Int, usual: Int, exceptions: [(Month, Reading)] = []) -> List<Figure> {
  List.filled_by(24, month => {
    reading = exceptions.first_where(exception => exception.0 == month)?.1 else sent(usual)
    sample(id, reading, month: month, usual: usual)
  })
}
