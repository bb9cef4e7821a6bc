// What the analyst is looking at. Everything on the page is derived from this.
import router
import ./invented/world { Call, invent }
import ./rules/assess { assess }
import ./rules/calendar { Month, Quarter }
import ./rules/coverage { Bar, default_bar }
import ./rules/figures { at_facility, in_place }
import ./rules/places { District, name_of }
import ./rules/verdict { Verdict, judge }

// A square of the reporting grid.
pub data Gap { place: District?, month: Month, facility_id: Int? = none }

pub var gap: Gap? = none
pub var calls = List<Call>()
pub var quarter = Quarter.fourth
pub var bar: Bar = default_bar

// The district is in the address, so Back and shared links work. None is the whole region.
pub live district = District.from_name(router.query("district") else "")

pub live invented = invent(1)
pub live region_figures = assess(@invented.entries(0, @calls))

pub live place_name = name_of(@district)
pub live place_figures = in_place(@region_figures, @district)
pub live place_verdict = verdict_on(@district)

pub fn verdict_on(place: District?) -> Verdict {
  judge(in_place(@region_figures, place), @quarter, @bar)
}

pub fn go_to(place: District?) {
  if place == @district { return }
  if place is some(chosen) { router.step("/?district={chosen.name}") } else { router.step("/") }
}

pub fn set_quarter(chosen: Quarter) { @quarter = chosen }

pub fn set_bar(chosen: Bar) { @bar = chosen }

// One call settles all of the facility's missing and doubted months.
pub fn phone(facility_id: Int) {
  unsettled = at_facility(@region_figures, facility_id).filter(figure => not figure.is_usable())
  @calls += unsettled.map(figure => Call { facility_id, month: figure.month })
}

pub fn open_gap(chosen: Gap) { @gap = chosen }

pub fn close_gap() { @gap = none }

// Back and Forward still work while a gap is open, and it shouldn't outlast the grid that it's
// from.
task close_gap_on_leaving {
  restart on router.url

  close_gap()
}
