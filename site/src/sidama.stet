// The region of the invented scenarios. It and its districts (woredas) are real places.
import ./rules/calendar { Period }
import ./rules/places { District }

pub const region_name = "Sidama"
pub const period = Period { first_year: 2025, first: 0, last: 23 }

pub table Woreda | label: Str {
  aleta_wendo    | "Aleta Wendo"
  arbegona       | "Arbegona"
  aroresa        | "Aroresa"
  bensa          | "Bensa"
  boricha        | "Boricha"
  dale           | "Dale"
  gorche         | "Gorche"
  hawassa_zuria  | "Hawassa Zuria"
  hula           | "Hula"
  loka_abaya     | "Loka Abaya"
  shebedino      | "Shebedino"
  wondo_genet    | "Wondo Genet"
}

pub fn Woreda.district(self) -> District { District { id: @name, name: @label } }

pub const districts: List<District> = Woreda.all.map(woreda => woreda.district())
