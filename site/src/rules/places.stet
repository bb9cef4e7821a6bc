// The region and its districts (woredas) are real places. Every facility and figure is invented.

pub const region_name = "Sidama"

pub table District | label: Str {
  aleta_wendo      | "Aleta Wendo"
  arbegona         | "Arbegona"
  aroresa          | "Aroresa"
  bensa            | "Bensa"
  boricha          | "Boricha"
  dale             | "Dale"
  gorche           | "Gorche"
  hawassa_zuria    | "Hawassa Zuria"
  hula             | "Hula"
  loka_abaya       | "Loka Abaya"
  shebedino        | "Shebedino"
  wondo_genet      | "Wondo Genet"
}

// Where a district is optional, none stands for the whole region.
pub fn name_of(place: District?) -> Text { place?.label else region_name }

// The visits in an ordinary month. It's never zero, so every missing report has some weight.
pub type Volume = Int where it >= 1

pub table Kind  | label: Str      | typical_volume: Volume {
  hospital      | "Hospital"      | 2400
  health_center | "Health Center" | 1000
  clinic        | "Clinic"        | 320
}

pub data Facility { key id: Int, name: Text, district: District, kind: Kind }
