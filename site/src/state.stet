// What the analyst is looking at. It comes from the scenario or from their own file, and this is
// where that's chosen.
import router
import ./calls { Call }
import ./opened/dataset { Dataset }
import ./opened/entering { with_entries }
import ./own_file
import ./rules/assess { assess }
import ./rules/calendar { Month, Period, Quarter }
import ./rules/coverage { Bar }
import ./rules/figures { Figure, by_district, by_facility }
import ./rules/places { District }
import ./rules/verdict { Verdict, judge }
import ./scenario
import ./sidama

// The page asks for a file when the address is of one that's gone, as after a reload.
pub type Showing = scenario | file(Dataset) | file_wanted

// The region and the settings that are on show. The defaults are for when there's no region.
data Subject {
  region_name: Text = "",
  period: Period = Period { first_year: 0, first: 0, last: 0 },
  districts: List<District> = [],
  district_id: Text? = none,
  quarter: Quarter = :fourth,
  bar: Bar,
}

// A square of the reporting grid.
pub data Gap { place: District?, month: Month, facility_id: Int? = none }

pub var gap: Gap? = none

pub live showing: Showing = if own_file.opening_in_address is none {
  :scenario
} else if own_file.opened is some(file) and own_file.opening_in_address == own_file.openings {
  :file(file)
} else {
  :file_wanted
}

live subject = match @showing {
  :scenario => Subject {
    region_name: sidama.region_name,
    period: sidama.period,
    districts: sidama.districts,
    district_id: scenario.district_id,
    quarter: scenario.quarter,
    bar: scenario.bar,
  }
  :file(file) => Subject {
    region_name: file.region_name,
    period: file.period,
    districts: file.districts,
    district_id: own_file.district_id,
    quarter: own_file.quarter,
    bar: own_file.bar,
  }
  // There's only the required share, which the file will start with.
  :file_wanted => Subject { bar: own_file.bar_at_load else scenario.bar }
}

// These are apart from the subject, so that changing a setting doesn't assess them again.
live region_figures: List<Figure> = match @showing {
  :scenario => assess(scenario.due_reports())
  :file(file) => assess(with_entries(file.due_reports, own_file.entries))
  :file_wanted => []
}

live district_figures = by_district(@region_figures)
live facility_figures = by_facility(@region_figures)

pub live region_name: Text = @subject.region_name
pub live period: Period = @subject.period
pub live districts: List<District> = @subject.districts
pub live quarter: Quarter = @subject.quarter
pub live bar: Bar = @subject.bar
pub live district = @districts.first_where(other => other.id == @subject.district_id)
pub live place_name = name_of(@district)
pub live place_figures = figures_in(@district)
pub live place_verdict = verdict_on(@district)
pub live shows_truth = @showing is :scenario and scenario.progress.shows_truth

pub fn name_of(place: District?) -> Text { place?.name else @region_name }

pub fn figures_in(place: District?) -> List<Figure> {
  chosen = place else return @region_figures
  @district_figures.get(chosen) else []
}

pub fn figures_at(facility_id: Int) -> List<Figure> { @facility_figures.get(facility_id) else [] }

pub fn verdict_on(place: District?) -> Verdict { judge(figures_in(place), @quarter, @bar) }

task keep_scenario_address {
  run while @showing is :scenario
  restart on router.url, scenario.full_address

  scenario.keep_address()
}

task keep_file_address {
  run while @showing is :file(_)
  restart on router.url, own_file.bar

  own_file.keep_address()
}

pub action close_file() {
  skip if running

  if await own_file.close() { scenario.show_last() }
}

pub fn go_to(place: District?) {
  if place == @district { return }
  if @showing is :scenario { scenario.go_to(place) } else { own_file.go_to(place) }
}

// For a control that may be far down the page, where the new verdict would be out of sight.
pub fn drill_to(place: District?) {
  Window.scroll_into_view("question")
  go_to(place)
}

pub fn set_quarter(chosen: Quarter) {
  if @showing is :scenario { scenario.set_quarter(chosen) } else { own_file.set_quarter(chosen) }
}

pub fn set_bar(chosen: Bar) {
  if @showing is :scenario { scenario.set_bar(chosen) } else { own_file.set_bar(chosen) }
}

// One call settles all of the facility's missing and doubted months.
pub fn phone(facility_id: Int) {
  unsettled = figures_at(facility_id).filter(figure => not figure.is_usable())
  scenario.phone(unsettled.map(figure => Call { facility_id, month: figure.month }))
}

pub fn open_gap(chosen: Gap) { @gap = chosen }

pub fn close_gap() { @gap = none }

// Back and Forward still work while a gap is open, and it shouldn't outlast its grid.
task close_gap_on_leaving {
  restart on scenario.number, own_file.opening_in_address, own_file.openings, @district

  close_gap()
}
