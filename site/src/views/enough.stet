// The coverage of each compared month, and the bar that they all have to reach.
import ../rules/calendar { short_name }
import ../rules/coverage { bar_step, coverage_of }
import ../rules/figures { in_month }
import ../state { Gap }
import ./meter { CoverageMeter }

pub view Enough() {
  <section class="panel">
    <hgroup>
      <h2>"Was enough reported?"</h2>
      <p class="hint">
        "A trend is called only if all six months reach the mark. Choose one to see who’s missing."
      </p>
    </hgroup>
    <div class="months">
      for month in state.quarter.compared_months() {
        covered = coverage_of(in_month(state.place_figures, month))
        <button
          class="plain"
          aria-label="{state.period.full_name(month)}: {covered}%"
          on.click={state.open_gap(Gap { place: state.district, month })}
        >
          <CoverageMeter
            label="{short_name(month)} {state.period.year_of(month)}"
            covered={covered}
          />
        </button>
      }
    </div>
    <label>
      "Require {state.bar}% of the usual volume"
      <input
        id="bar"
        type="range"
        min="50"
        max="100"
        step={bar_step}
        value={state.bar}
        on.input={state.set_bar(value)}
      />
    </label>
  </section>
}
