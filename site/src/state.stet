// What the analyst is looking at. Everything on the page is derived from this.
import ./invented/world { invent }
import ./rules/assess { assess }
import ./rules/calendar { Quarter }
import ./rules/coverage { Bar, default_bar }
import ./rules/places { region_name }
import ./rules/verdict { judge }

pub var quarter = Quarter.fourth
pub var bar: Bar = default_bar

pub live invented = invent(1)
pub live place_name: Text = region_name
pub live place_figures = assess(@invented.entries(0, []))
pub live place_verdict = judge(@place_figures, @quarter, @bar)
