// What the analyst is looking at. Everything on the page is derived from this.
import router
import ./invented/world { invent }
import ./rules/assess { assess }
import ./rules/calendar { Month, Quarter }
import ./rules/coverage { Bar, default_bar }
import ./rules/figures { in_place }
import ./rules/places { District, name_of }
import ./rules/verdict { judge }

// A square of the reporting grid.
pub data Gap { place: District?, month: Month, facility_id: Int? = none }

pub var gap: Gap? = none
pub var quarter = Quarter.fourth
pub var bar: Bar = default_bar

// The district is in the address, so Back and shared links work. None is the whole region.
pub live district = District.from_name(router.query("district") else "")

pub live invented = invent(1)
pub live region_figures = assess(@invented.entries(0, []))

pub live district_verdicts =
  District.all.map(place => judge(in_place(@region_figures, place), @quarter, @bar))

pub live place_name = name_of(@district)
pub live place_figures = in_place(@region_figures, @district)
pub live place_verdict = judge(@place_figures, @quarter, @bar)

pub fn go_to(place: District?) {
  if place == @district { return }
  if place is some(chosen) { router.step("/?district={chosen.name}") } else { router.step("/") }
}

pub fn open_gap(chosen: Gap) { @gap = chosen }

pub fn close_gap() { @gap = none }

// Back and Forward still work while a gap is open, and it shouldn't outlast the grid that it's
// from.
task close_gap_on_leaving {
  restart on router.url

  close_gap()
}
