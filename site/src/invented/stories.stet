// What's really going on in each district of a scenario.
import random { Rng }
import ../sidama

pub table Story | telling: Str {
  ordinary      | "Nothing unusual happened."
  backlog       | "Some facilities fell behind with their paperwork from October 2026, but stayed open."
  outage        | "A network outage held up most reports from October 2026. The facilities stayed open."
  stock_out     | "Medicines ran short from August 2026, and patients stayed away."
  closures      | "Some facilities closed in October 2026. Clinics sent zeros, but larger ones sent nothing."
  extra_digit   | "A health center typed an extra digit in November 2025."
}

// Scenarios take turns at these plots, so that a few in a row show each kind of answer.
table Plot        | backlog: Int | outage: Int | stock_out: Int | closures: Int | extra_digit: Int {
  paperwork       | 4            | 1           | 1              | 1             | 1
  real_fall       | 0            | 0           | 8              | 0             | 0
  blackout        | 2            | 5           | 2              | 0             | 0
  both            | 3            | 1           | 6              | 0             | 1
  silent_closures | 0            | 0           | 0              | 8             | 0
}

// Returns a story for each of `sidama.districts`.
pub fn deal_stories(scenario: Int, edit rng: Rng) -> List<Story> {
  plot = Plot.all[(scenario - 1).floor_mod(Plot.all.size)]
  var stories = List.filled(plot.backlog, Story.backlog)
  stories.grow_by(plot.outage, :outage)
  stories.grow_by(plot.stock_out, :stock_out)
  stories.grow_by(plot.closures, :closures)
  stories.grow_by(plot.extra_digit, :extra_digit)
  stories.grow_by(sidama.districts.size - stories.size, :ordinary)
  rng.shuffle(edit stories)
  stories
}
