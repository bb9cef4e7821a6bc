import icons { Icon }
import widgets/dialog
import widgets/tooltips
import ./own_file
import ./state
import ./views/breakdown { Breakdown }
import ./views/chart { Chart }
import ./views/district_map { DistrictMap }
import ./views/enough { Enough }
import ./views/entries { Entries }
import ./views/follow_up { FollowUp }
import ./views/gap_sheet { GapSheet }
import ./views/ledger { Ledger }
import ./views/method { Method }
import ./views/pager { rows_in_sight }
import ./views/reporting_grid { ReportingGrid }
import ./views/sources { FileWanted, RefusalNotice, Sources }
import ./views/summary { Headline, TrendCards }
import ./views/truth { Truth }
import ./views/words

view Page() {
  place = if state.showing is :file_wanted { "" } else { "{state.place_name} · " }

  <title>"{place}Trends With Missing Reports"</title>
  <div class="page">
    <header>
      <span class="name"><Icon name={icons.activity}/>"Trends With Missing Reports"</span>
      <span class="hint">
        if state.showing is :scenario {
          "Real places in Ethiopia, with invented facilities and figures"
        } else {
          "Your file is read on this device, and sent nowhere"
        }
      </span>
      <Sources/>
    </header>
    if own_file.refused is some(refused) { <RefusalNotice refused={refused}/> }
    match state.showing {
      :scenario => <Dashboard/>
      :file(_) => <Dashboard key={own_file.openings}/>
      :file_wanted => <FileWanted/>
    }
    <dialog.ConfirmDialog/>
    <tooltips.Tooltips/>
  </div>
}

view Dashboard() {
  <main class.of-file={state.showing is :file(_)} class.long={state.districts.size > rows_in_sight}>
    // This takes the focus when a link to a district disappears.
    <div class="evidence" tabindex="-1">
      <Question/>
      <Headline/>
      <section class="panel" aria-label="Three trends">
        <TrendCards/>
        <Chart/>
        if state.showing is :scenario { <Truth/> }
      </section>
      <ReportingGrid/>
    </div>
    <div class="context">
      <DistrictMap/>
      <Enough/>
      if state.showing is :scenario { <FollowUp/> } else { <Entries/> }
      <Breakdown/>
    </div>
    <Ledger/>
  </main>
  <Method/>
  if state.gap is some(gap) { <GapSheet gap={gap}/> }
}

// The place and the period that the verdict is about.
view Question() {
  live region = if state.showing is :scenario {
    "{state.region_name} Region"
  } else {
    state.region_name
  }

  <div id="question" class="question">
    <nav aria-label="Place">
      if state.district is none {
        <b>{@region}</b>
      } else {
        <button class="link" on.click={state.go_to(none)}>{@region}</button>
      }
      <Icon name={icons.chevron_right}/>
      <select
        aria-label="Choose a district"
        value={state.district?.id else ""}
        on.change={state.go_to(state.districts.first_where(district => district.id == value))}
      >
        <option value="">"All districts"</option>
        for district in state.districts { <option value={district.id}>{district.name}</option> }
      </select>
    </nav>
    <p>
      "Clinic visits in"
      <select aria-label="Quarter" value={state.quarter} on.change={state.set_quarter(value)}>
        for quarter in state.period.quarters() {
          <option value={quarter.name}>{words.this_year(quarter, state.period)}</option>
        }
      </select>
      "against {words.last_year(state.quarter, state.period)}"
    </p>
  </div>
}
