// What the page remembers of the scenarios until it's reloaded. A setting is the one that's
// remembered, or else the one in the address, so Back and Forward can't undo it.
import ./address { Address, FileAddress, Weeks }
import ./calls { Call }
import ./rules/calendar { Quarter }
import ./rules/coverage { Bar }

// What the analyst has done in one scenario.
pub data Progress { calls: List<Call> = [], weeks_waited: Weeks = 0, shows_truth: Bool = false }

// What the page began with, when it was loaded.
type Start =
  | scenario
  // It began at a file's address, and hasn't shown a scenario yet.
  | file
  // It went on from there to scenario 1 with all its defaults, which stands in for the scenario
  // that the reload lost. It's known by its address, since Back can reach it too.
  | stand_in

pub type Memory {
  pub quarter: Quarter? = none,
  pub bar: Bar? = none,
  pub progress: Map<Int, Progress> = Map(),
  // Leaving a file returns to this.
  pub readonly last_shown: Address = Address {},
  start: Start,
}

pub fn Memory.loaded_at(url: Str) -> Memory {
  Memory { start: if FileAddress.parse(url) is none { :scenario } else { :file } }
}

// Remembers the settings of a scenario that's on show. After a stand-in, it leaves out those that
// are at their defaults, since nobody chose them, and an earlier address may still hold a choice.
pub fn Memory.note(edit self, shown: Address) {
  usual = Address {}
  if @start is :file {
    @start = if shown == usual { :stand_in } else { :scenario }
  }

  @last_shown = shown

  keeps_defaults = @start is :scenario
  if keeps_defaults or shown.quarter != usual.quarter { @quarter = shown.quarter }
  if keeps_defaults or shown.bar != usual.bar { @bar = shown.bar }
  done = Progress { calls: shown.calls, weeks_waited: shown.weeks_waited }
  if (keeps_defaults or done != Progress {}) and not @progress.has(shown.scenario) {
    @progress[shown.scenario] = done
  }
}
