// The invented scenario that the address names, and what the analyst has done in it.
import router
import ./address { Address, Scenario, Weeks, scenario_count }
import ./calls { Call }
import ./invented/world { invent }
import ./memory { Memory, Progress }
import ./rules/calendar { Quarter }
import ./rules/coverage { Bar }
import ./rules/places { District }
import ./rules/reports { DueReport }
import ./sidama { Woreda }

var memory = Memory.loaded_at(router.url)
live in_address = Address.parse(router.url)

// These follow the address, so that Back and Forward change them.
pub live number: Scenario = @in_address.scenario
pub live district_id: Text? = @in_address.district?.name

// These come from the address only until they're remembered.
pub live quarter = @memory.quarter else @in_address.quarter
pub live bar: Bar = @memory.bar else @in_address.bar
pub live progress: Progress = @memory.progress.get(@number) else progress_in_address()

pub live invented = invent(@number)

// The address that opens on all of that.
pub live full_address = Address {
  scenario: @number,
  district: @in_address.district,
  quarter: @quarter,
  bar: @bar,
  weeks_waited: @progress.weeks_waited,
  calls: @progress.calls,
}

pub fn due_reports() -> List<DueReport> {
  @invented.due_reports(@progress.weeks_waited, @progress.calls)
}

fn progress_in_address() -> Progress {
  possible = @invented.possible_calls()
  var calls = List<Call>()
  for call in @in_address.calls {
    if possible.has(call) and not calls.has(call) { calls.push(call) }
  }

  Progress { calls, weeks_waited: @in_address.weeks_waited }
}

// An address that Back or Forward returns to may be out of date. So what's on show is remembered,
// and that address is rewritten too.
pub fn keep_address() {
  shown = @full_address
  @memory.note(shown)
  if @in_address != shown { router.replace(shown.href()) }
}

pub fn invent_another() {
  router.step(
    Address { scenario: @number % scenario_count + 1, quarter: @quarter, bar: @bar }.href()
  )
}

pub fn show_last() { router.step(@memory.last_shown.href()) }

pub fn go_to(place: District?) {
  router.step(Address { ..@full_address, district: Woreda.from_name(place?.id else "") }.href())
}

pub fn set_quarter(chosen: Quarter) { @memory.quarter = chosen }

pub fn set_bar(chosen: Bar) { @memory.bar = chosen }

pub fn phone(take calls: List<Call>) {
  record(Progress { ..@progress, calls: @progress.calls + calls })
}

pub fn wait_until(weeks_waited: Weeks) { record(Progress { ..@progress, weeks_waited }) }

pub fn show_truth(is_shown: Bool) { record(Progress { ..@progress, shows_truth: is_shown }) }

pub fn start_over() { record(Progress {}) }

fn record(take latest: Progress) { @memory.progress[@number] = latest }
