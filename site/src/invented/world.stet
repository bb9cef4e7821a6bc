// Invents what really happened at each facility, and how it was reported. The rules only ever see
// what `due_reports` gives them.
import random { Rng }
import ../calls { Call }
import ../rules/calendar { Month, month_count }
import ../rules/figures { Visits }
import ../rules/places { Facility }
import ../rules/reports { DueReport, Report }
import ../sidama
import ./roster { Kind, Site, roster }
import ./stories { Story, deal_stories }

// Visits rise with malaria after each of the two rainy seasons.
const seasons = [0.96, 0.93, 0.95, 1.0, 1.05, 1.02, 0.95, 0.94, 1.02, 1.08, 1.07, 1.02]
const growth_a_month = 0.0025

const extra_digit_month = 10
const stock_out_month = 19
const trouble_month = 21

// `weeks_late` is none for a report that never comes.
pub data Fact { facility: Facility, month: Month, visits: Visits, typed: Visits, weeks_late: Int? }

pub data World { stories: List<Story>, facts: List<Fact> }

pub fn invent(scenario: Int) -> World {
  var rng = random.new(scenario)
  stories = deal_stories(scenario, edit rng)
  all_sites = roster()
  var facts = List<Fact>()
  for i, district in sidama.districts {
    sites = all_sites.filter(site => site.facility.district == district)
    affected = affected_by(stories[i], sites, edit rng)
    for site in sites {
      story = if affected.has(site.facility.id) { stories[i] } else { Story.ordinary }
      for month in 0..month_count { facts.push(invent_fact(site, month, story, edit rng)) }
    }
  }

  World { stories, facts }
}

// Returns what the ministry has, `weeks_waited` after the last month's reports were due.
pub fn World.due_reports(self, weeks_waited: Int, calls: [Call]) -> List<DueReport> {
  @facts.map(fact => {
    was_called = calls.has(Call { facility_id: fact.facility.id, month: fact.month })
    report = if was_called {
      some(Report { visits: fact.visits, arrival: :by_phone })
    } else {
      fact.report_after(weeks_waited)
    }

    DueReport { facility: fact.facility, month: fact.month, report }
  })
}

// A call is only ever about a report that was missing or mistyped before any wait.
pub fn World.possible_calls(self) -> Set<Call> {
  unsettled = @facts.filter(fact => fact.report_after(0)?.visits != fact.visits)
  Set.of(unsettled.map(fact => Call { facility_id: fact.facility.id, month: fact.month }))
}

fn Fact.report_after(self, weeks_waited: Int) -> Report? {
  weeks_late = try @weeks_late
  if weeks_late > weeks_since_due(@month) + weeks_waited { return none }
  Report { visits: @typed, arrival: if weeks_late == 0 { :on_time } else { :late } }
}

fn weeks_since_due(month: Month) -> Int { (month_count - 1 - month) * 52 / 12 }

// Returns the ids of the district's facilities that its story is about.
fn affected_by(story: Story, sites: [Site], edit rng: Rng) -> List<Int> {
  shuffled = rng.sample(sites, sites.size)
  chosen = match story {
    :ordinary | :outage | :stock_out => shuffled
    :backlog | :closures => up_to_a_quarter(shuffled)
    :extra_digit => rng.sample(sites.filter(site => site.kind == :health_center), 1)
  }

  chosen.map(site => site.facility.id)
}

fn up_to_a_quarter(sites: [Site]) -> List<Site> {
  var room = sites.sum(site => site.volume) / 4.0, chosen = List<Site>()
  for site in sites {
    if site.volume > room { continue }
    room -= site.volume
    chosen.push(site)
  }

  chosen
}

fn invent_fact(site: Site, month: Month, story: Story, edit rng: Rng) -> Fact {
  expected = site.volume * seasons[month % 12] * (1.0 + growth_a_month * F64(month))
  noise = 0.91 + 0.09 * (rng.float() + rng.float())
  visits =
    (expected * noise * activity(story, month)).round().to_int() else panic("visits are finite")
  has_extra_digit = story == :extra_digit and month == extra_digit_month
  Fact {
    facility: site.facility,
    month,
    visits,
    typed: if has_extra_digit { visits * 10 + visits % 10 } else { type_in(visits, edit rng) },
    weeks_late: delay(site.kind, month, story, edit rng),
  }
}

// Returns the share of its ordinary patients that a facility sees.
fn activity(story: Story, month: Month) -> F64 {
  match story {
    :stock_out if month >= stock_out_month => max(0.72, 0.9 - 0.08 * F64(month - stock_out_month))
    :closures if month >= trouble_month => 0.0
    else => 1.0
  }
}

// Now and then the last digit is typed twice, or left off.
fn type_in(visits: Visits, edit rng: Rng) -> Visits {
  match rng.below(700) {
    0 => visits * 10 + visits % 10
    1 => visits / 10
    else => visits
  }
}

fn delay(kind: Kind, month: Month, story: Story, edit rng: Rng) -> Int? {
  if month < trouble_month { return everyday_delay(kind, edit rng) }
  match story {
    :backlog => weeks_since_due(month) + rng.between(1, 8)
    :outage if rng.chance(0.5 + 0.25 * F64(month - trouble_month)) =>
      weeks_since_due(month) + rng.between(3, 10)
    :closures if kind != :clinic => none
    else => everyday_delay(kind, edit rng)
  }
}

// Small clinics have the most trouble in getting a report out.
fn everyday_delay(kind: Kind, edit rng: Rng) -> Int? {
  (lost, late) = if kind == :clinic { (0.035, 0.1) } else { (0.004, 0.025) }
  if rng.chance(lost) { return none }
  if rng.chance(late) { rng.between(1, 6) } else { 0 }
}
