// Ways to get more reports in, and to undo them.
import icons { Icon }
import ../address { longest_wait }
import ../scenario
import ../state

pub view FollowUp() {
  live phoned = Set.of(scenario.progress.calls.map(call => call.facility_id)).size
  live weeks = scenario.progress.weeks_waited

  <section class="panel">
    <hgroup>
      <h2>"Get more reports"</h2>
      <p class="hint">
        "Phone a facility from any gap, or wait for the late ones. Some never come."
      </p>
    </hgroup>
    <label>
      "Wait {@weeks.with_noun("week", "weeks")} after the last deadline"
      <input
        id="wait"
        type="range"
        min="0"
        max={longest_wait}
        value={@weeks}
        on.input={scenario.wait_until(value)}
      />
    </label>
    <div class="row">
      <span class="hint">"{@phoned.with_noun("facility", "facilities")} phoned"</span>
      <button
        class="small end"
        disabled={@phoned == 0 and @weeks == 0}
        on.click={scenario.start_over()}
      >
        <Icon name={icons.rotate_ccw}/>"Start over"
      </button>
    </div>
  </section>
}
