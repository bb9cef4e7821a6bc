// The invented facilities, which are the same in every scenario.
import random { Rng }
import ../rules/places { Facility, Volume }
import ../sidama { Woreda }

const name_starts = [
  "Ab", "Bal", "Bur", "Chek", "Dob", "Dul", "Fur", "Gal", "Gid", "Har", "Jal", "Keb",
  "Kol", "Lel", "Meg", "Mor", "Od", "Ruk", "Sad", "Shol", "Tel", "Tul", "Wen", "Yir",
]

const name_endings = ["ancho", "ela", "icha", "ame", "uma", "isa", "ado", "ore"]

pub table Kind  | label: Str      | typical_volume: Volume {
  hospital      | "Hospital"      | 2400
  health_center | "Health Center" | 1000
  clinic        | "Clinic"        | 320
}

// `volume` is the facility's true size, which the analysis never sees.
pub data Site { facility: Facility, kind: Kind, volume: F64 }

pub fn roster() -> List<Site> {
  var rng = random.new(7)
  var names = name_starts.flat_map(start => name_endings.map(ending => "{start}{ending}"))
  rng.shuffle(edit names)

  var sites = List<Site>()
  for woreda in Woreda.all {
    for kind in kinds_in(woreda, edit rng) {
      id = sites.size
      facility = Facility { id, name: "{names[id]} {kind.label}", district: woreda.district() }

      sites.push(Site {
        facility,
        kind,
        volume: F64(kind.typical_volume) * (0.65 + 0.7 * rng.float()),
      })
    }
  }

  sites
}

fn kinds_in(woreda: Woreda, edit rng: Rng) -> List<Kind> {
  hospitals = if woreda is :aleta_wendo | :bensa | :dale | :hula | :shebedino { 1 } else { 0 }
  List.filled(hospitals, Kind.hospital)
    + List.filled(rng.between(6, 7), Kind.health_center)
    + List.filled(rng.between(4, 5), Kind.clinic)
}

expect Set.of(roster().map(site => site.facility.name)).size == roster().size
