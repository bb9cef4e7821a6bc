// What the page's address holds, so that a reload or a shared link gives the same answer.
import web
import ./calls { Call }
import ./rules/calendar { Month, Quarter }
import ./rules/coverage { Bar, bar_step, default_bar }
import ./sidama { Woreda }

pub const scenario_count = 10_000
pub const longest_wait = 10

pub type Scenario = Int where 1 <= it <= scenario_count
pub type Weeks = Int where 0 <= it <= longest_wait
pub type Opening = Int where it >= 1

pub data Address {
  scenario: Scenario = 1,
  district: Woreda? = none,
  quarter: Quarter = :fourth,
  bar: Bar = default_bar,
  weeks_waited: Weeks = 0,
  // Each names its month, since the months that a call settled depend on the wait at that time.
  calls: List<Call> = [],
}

// A part that's absent, or that no control could have set, keeps its default.
pub fn Address.parse(url: Str) -> Address {
  parts = web.query_pairs(url)
  usual = Address {}
  Address {
    scenario: scenario_from(part(parts, "scenario")) else usual.scenario,
    district: Woreda.from_name(part(parts, "district")),
    quarter: Quarter.from_name(part(parts, "quarter")) else usual.quarter,
    bar: bar_from(part(parts, "require")) else usual.bar,
    weeks_waited: weeks_from(part(parts, "wait")) else usual.weeks_waited,
    calls: part(parts, "calls").split('_').list().filter_map(text => call_from(text)),
  }
}

// Defaults are left out, apart from the scenario.
pub fn Address.href(self) -> Href {
  usual = Address {}
  var url = "/?scenario={@scenario}"
  if @district is some(district) { url.add("&district={district.name}") }
  if @quarter != usual.quarter { url.add("&quarter={@quarter.name}") }
  if @bar != usual.bar { url.add("&require={@bar}") }
  if @weeks_waited != usual.weeks_waited { url.add("&wait={@weeks_waited}") }
  if not @calls.is_empty() {
    url.add("&calls={@calls.map(call => "{call.facility_id}.{call.month}").join("_")}")
  }

  Href.on_this_site(url) else panic("the address is a path on this site")
}

// A file's address holds nothing from the file. `opening` counts the files that were opened since
// the page was loaded, and a district goes by its number.
pub data FileAddress { opening: Opening, district: Int? = none, bar: Bar = default_bar }

// Returns none for a scenario's address.
pub fn FileAddress.parse(url: Str) -> FileAddress? {
  parts = web.query_pairs(url)
  FileAddress {
    opening: try Opening.of(try part(parts, "file").to_int()),
    district: part(parts, "district").to_int(),
    bar: bar_from(part(parts, "require")) else default_bar,
  }
}

pub fn FileAddress.href(self) -> Href {
  var url = "/?file={@opening}"
  if @district is some(number) { url.add("&district={number}") }
  if @bar != default_bar { url.add("&require={@bar}") }
  Href.on_this_site(url) else panic("the address is a path on this site")
}

fn part(parts: [(Text, Text)], name: Str) -> Text {
  parts.first_where(pair => pair.0 == name)?.1 else ""
}

fn scenario_from(text: Str) -> Scenario? { Scenario.of(try text.to_int()) }

fn bar_from(text: Str) -> Bar? {
  bar = try Bar.of(try text.to_int())
  if bar % bar_step == 0 { bar } else { none }
}

fn weeks_from(text: Str) -> Weeks? { Weeks.of(try text.to_int()) }

fn call_from(text: Str) -> Call? {
  (facility, some(month)) = text.cut('.') else return none
  Call { facility_id: try facility.to_int(), month: try Month.of(try month.to_int()) }
}
