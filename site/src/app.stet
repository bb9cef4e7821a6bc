import icons { Icon }
import widgets/tooltips
import ./state
import ./views/breakdown { Breakdown }
import ./views/chart { Chart }
import ./views/district_map { DistrictMap }
import ./views/enough { Enough }
import ./views/follow_up { FollowUp }
import ./views/gap_sheet { GapSheet }
import ./views/ledger { Ledger }
import ./views/method { Method }
import ./views/reporting_grid { ReportingGrid }
import ./views/summary { Headline, TrendCards }
import ./views/truth { Truth }
import ./views/words

view Page() {
  <title>"{state.place_name} · Trends With Missing Reports"</title>
  <div class="page">
    <header>
      <span class="name"><Icon name={icons.activity}/>"Trends With Missing Reports"</span>
      <span class="hint">"Real places in Ethiopia, with invented facilities and figures"</span>
      <div class="row scenario">
        <span class="hint">"Scenario {state.scenario}"</span>
        <button class="small" on.click={state.next_scenario()}>
          <Icon name={icons.dices}/>"Invent another"
        </button>
      </div>
    </header>
    <main>
      // This takes the focus when a link to a district disappears.
      <div class="evidence" tabindex="-1">
        <Question/>
        <Headline/>
        <section class="panel" aria-label="Three trends">
          <TrendCards/>
          <Chart/>
          <Truth/>
        </section>
        <ReportingGrid/>
      </div>
      <div class="context">
        <DistrictMap/>
        <Enough/>
        <FollowUp/>
        <Breakdown/>
      </div>
      <Ledger/>
    </main>
    <Method/>
    if state.gap is some(gap) { <GapSheet gap={gap}/> }
    <tooltips.Tooltips/>
  </div>
}

// The place and the period that the verdict is about.
view Question() {
  <div id="question" class="question">
    <nav aria-label="Place">
      if state.district is none {
        <b>"{state.region_name} Region"</b>
      } else {
        <button class="link" on.click={state.go_to(none)}>"{state.region_name} Region"</button>
      }
      <Icon name={icons.chevron_right}/>
      <select
        aria-label="Choose a district"
        value={state.district?.name else ""}
        on.change={state.go_to(state.districts.first_where(district => district.name == value))}
      >
        <option value="">"All districts"</option>
        for district in state.districts { <option value={district.name}>{district.label}</option> }
      </select>
    </nav>
    <p>
      "Clinic visits in"
      <select aria-label="Quarter" value={state.quarter} on.change={state.set_quarter(value)}>
        for quarter in state.period.quarters() {
          <option value={quarter.name}>{words.this_year(quarter, state.period)}</option>
        }
      </select>
      "against {words.last_year(state.quarter, state.period)}"
    </p>
  </div>
}
