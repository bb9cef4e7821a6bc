// What the analyst is looking at. Everything on the page is derived from this.
import router
import ./address { Address, Scenario, Weeks, scenario_count }
import ./invented/world { invent }
import ./rules/assess { Call, assess }
import ./rules/calendar { Month, Quarter }
import ./rules/coverage { Bar }
import ./rules/figures { at_facility, in_place }
import ./rules/places { District }
import ./rules/verdict { Verdict, judge }
import ./sidama { Woreda }

// A square of the reporting grid.
pub data Gap { place: District?, month: Month, facility_id: Int? = none }

// What the analyst has done in one scenario.
pub data Progress { calls: List<Call> = [], weeks_waited: Weeks = 0, shows_truth: Bool = false }

live in_address = Address.parse(router.url)

// These start from the address, and after that it follows them, so that Back doesn't undo them.
pub var quarter = @in_address.quarter
pub var bar: Bar = @in_address.bar
pub var gap: Gap? = none
var progress_by_scenario = Map<Int, Progress>()

// These two follow the address, so that Back and Forward change them.
pub live scenario: Scenario = @in_address.scenario
pub live district = @districts.first_where(other => other.name == @in_address.district?.name)

// The address counts only in a scenario that hasn't been on show since the page was loaded.
pub live progress: Progress = @progress_by_scenario.get(@scenario) else progress_in_address()
pub live invented = invent(@scenario)
pub live region_figures = assess(@invented.entries(@progress.weeks_waited, @progress.calls))

pub live region_name: Text = sidama.region_name
pub live period = sidama.period
pub live districts = sidama.districts

pub live place_name = name_of(@district)
pub live place_figures = in_place(@region_figures, @district)
pub live place_verdict = verdict_on(@district)

pub fn name_of(place: District?) -> Text { place?.label else @region_name }

pub fn verdict_on(place: District?) -> Verdict {
  judge(in_place(@region_figures, place), @quarter, @bar)
}

fn progress_in_address() -> Progress {
  possible = @invented.possible_calls()
  var calls = List<Call>()
  for call in @in_address.calls {
    if possible.has(call) and not calls.has(call) { calls.push(call) }
  }

  Progress { calls, weeks_waited: @in_address.weeks_waited }
}

live on_show = Address {
  scenario: @scenario,
  district: @in_address.district,
  quarter: @quarter,
  bar: @bar,
  weeks_waited: @progress.weeks_waited,
  calls: @progress.calls,
}

// An address that Back or Forward returns to may be out of date. So what's on show is remembered,
// and that address is rewritten too.
task keep_address {
  restart on @in_address, @on_show

  if not @progress_by_scenario.has(@scenario) { record(@progress) }
  if @in_address != @on_show { router.replace(@on_show.href()) }
}

pub fn next_scenario() {
  router.step(
    Address { scenario: @scenario % scenario_count + 1, quarter: @quarter, bar: @bar }.href()
  )
}

pub fn go_to(place: District?) {
  if place == @district { return }
  router.step(Address { ..@on_show, district: Woreda.from_name(place?.name else "") }.href())
}

// For a control that may be far down the page, where the new verdict would be out of sight.
pub fn drill_to(place: District?) {
  Window.scroll_into_view("question")
  go_to(place)
}

pub fn set_quarter(chosen: Quarter) { @quarter = chosen }

pub fn set_bar(chosen: Bar) { @bar = chosen }

// One call settles all of the facility's missing and doubted months.
pub fn phone(facility_id: Int) {
  unsettled = at_facility(@region_figures, facility_id).filter(figure => not figure.is_usable())
  calls = @progress.calls + unsettled.map(figure => Call { facility_id, month: figure.month })
  record(Progress { ..@progress, calls })
}

pub fn wait_until(weeks_waited: Weeks) { record(Progress { ..@progress, weeks_waited }) }

pub fn show_truth(shows_truth: Bool) { record(Progress { ..@progress, shows_truth }) }

pub fn start_over() { record(Progress {}) }

fn record(take latest: Progress) { @progress_by_scenario[@scenario] = latest }

pub fn open_gap(chosen: Gap) { @gap = chosen }

pub fn close_gap() { @gap = none }

// Back and Forward still work while a gap is open, and it shouldn't outlast its grid.
task close_gap_on_leaving {
  restart on @scenario, @district

  close_gap()
}
