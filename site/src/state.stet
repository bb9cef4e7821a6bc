// What the analyst is looking at. Everything on the page is derived from this.
import router
import ./address { Address, Scenario, Weeks, scenario_count }
import ./calls { Call }
import ./invented/world { invent }
import ./memory { Memory, Progress }
import ./opened/dataset { Dataset }
import ./opened/entering { with_entries }
import ./own_file
import ./rules/assess { assess }
import ./rules/calendar { Month, Quarter }
import ./rules/coverage { Bar }
import ./rules/figures { Figure, by_district, by_facility }
import ./rules/places { District }
import ./rules/verdict { Verdict, judge }
import ./sidama { Woreda }

// A square of the reporting grid.
pub data Gap { place: District?, month: Month, facility_id: Int? = none }

pub var gap: Gap? = none

var memory = Memory.loaded_at(router.url)
live in_address = Address.parse(router.url)
live scenario_quarter = @memory.quarter else @in_address.quarter
live scenario_bar: Bar = @memory.bar else @in_address.bar

// This follows the address, as the district does, so that Back and Forward change it.
pub live scenario: Scenario = @in_address.scenario

// The address counts only in a scenario that hasn't been on show since the page was loaded.
pub live progress: Progress = @memory.progress.get(@scenario) else progress_in_address()
pub live invented = invent(@scenario)

// All that's on show comes from the file or from the scenario, and this is where it's chosen.
pub live is_invented = not own_file.is_addressed
live shown_file: Dataset? = if own_file.is_on_show { own_file.opened } else { none }
pub live region_name: Text = @shown_file?.region_name else sidama.region_name
pub live period = @shown_file?.period else sidama.period
pub live districts = @shown_file?.districts else sidama.districts
pub live quarter = if own_file.is_on_show { own_file.quarter } else { @scenario_quarter }

pub live bar: Bar = if own_file.is_on_show {
  own_file.bar
} else if @is_invented {
  @scenario_bar
} else {
  own_file.bar_at_load else @scenario_bar
}

pub live shows_truth = @is_invented and @progress.shows_truth

pub live region_figures = if @shown_file is some(file) {
  assess(with_entries(file.due_reports, own_file.entries))
} else {
  assess(@invented.due_reports(@progress.weeks_waited, @progress.calls))
}

live district_figures = by_district(@region_figures)
live facility_figures = by_facility(@region_figures)

live district_id: Text? = if @is_invented {
  @in_address.district?.name
} else {
  own_file.district_id
}

pub live district = @districts.first_where(other => other.id == @district_id)
pub live place_name = name_of(@district)
pub live place_figures = figures_in(@district)
pub live place_verdict = verdict_on(@district)

pub fn name_of(place: District?) -> Text { place?.name else @region_name }

pub fn figures_in(place: District?) -> List<Figure> {
  chosen = place else return @region_figures
  @district_figures.get(chosen) else []
}

pub fn figures_at(facility_id: Int) -> List<Figure> { @facility_figures.get(facility_id) else [] }

pub fn verdict_on(place: District?) -> Verdict { judge(figures_in(place), @quarter, @bar) }

fn progress_in_address() -> Progress {
  possible = @invented.possible_calls()
  var calls = List<Call>()
  for call in @in_address.calls {
    if possible.has(call) and not calls.has(call) { calls.push(call) }
  }

  Progress { calls, weeks_waited: @in_address.weeks_waited }
}

live on_show = Address {
  scenario: @scenario,
  district: @in_address.district,
  quarter: @scenario_quarter,
  bar: @scenario_bar,
  weeks_waited: @progress.weeks_waited,
  calls: @progress.calls,
}

// An address that Back or Forward returns to may be out of date. So what's on show is remembered,
// and that address is rewritten too.
task keep_address {
  run while @is_invented
  restart on @in_address, @on_show

  @memory.note(@on_show)
  if @in_address != @on_show { router.replace(@on_show.href()) }
}

pub fn next_scenario() {
  router.step(
    Address { scenario: @scenario % scenario_count + 1, quarter: @quarter, bar: @bar }.href()
  )
}

pub fn show_invented() { router.step(@memory.last_shown.href()) }

pub action close_file() {
  skip if running

  if await own_file.close() { show_invented() }
}

pub fn go_to(place: District?) {
  if place == @district { return }
  if not @is_invented { return own_file.go_to(place) }
  router.step(Address { ..@on_show, district: Woreda.from_name(place?.id else "") }.href())
}

// For a control that may be far down the page, where the new verdict would be out of sight.
pub fn drill_to(place: District?) {
  Window.scroll_into_view("question")
  go_to(place)
}

pub fn set_quarter(chosen: Quarter) {
  if @is_invented { @memory.quarter = chosen } else { own_file.set_quarter(chosen) }
}

pub fn set_bar(chosen: Bar) {
  if @is_invented { @memory.bar = chosen } else { own_file.set_bar(chosen) }
}

// One call settles all of the facility's missing and doubted months.
pub fn phone(facility_id: Int) {
  unsettled = figures_at(facility_id).filter(figure => not figure.is_usable())
  calls = @progress.calls + unsettled.map(figure => Call { facility_id, month: figure.month })
  record(Progress { ..@progress, calls })
}

pub fn wait_until(weeks_waited: Weeks) { record(Progress { ..@progress, weeks_waited }) }

pub fn show_truth(is_shown: Bool) { record(Progress { ..@progress, shows_truth: is_shown }) }

pub fn start_over() { record(Progress {}) }

fn record(take latest: Progress) { @memory.progress[@scenario] = latest }

pub fn open_gap(chosen: Gap) { @gap = chosen }

pub fn close_gap() { @gap = none }

// Back and Forward still work while a gap is open, and it shouldn't outlast its grid.
task close_gap_on_leaving {
  restart on @scenario, @district, @is_invented, own_file.is_on_show, own_file.openings

  close_gap()
}
