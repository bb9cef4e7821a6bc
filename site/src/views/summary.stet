// The verdict, and the three changes behind it.
import ../rules/coverage { steady_share_of }
import ../rules/figures { facilities_in, reported_throughout }
import ../rules/trends { Change, Comparison, Trends, compare }
import ../state { Gap }
import ./series { Series }
import ./words { estimated_count, reported_count }

pub view Headline() {
  live wording = words.wording(state.place_verdict)

  <div class="headline tone-{@wording.tone.name}" aria-live="polite">
    <h1>{@wording.headline}</h1>
    <p>
      <span>{words.explanation(state.place_verdict, state.period, state.bar)}</span>
      if @wording.warning is some(warning) { " " <b class="silence">{warning}</b> }
      if state.place_verdict is :too_little(month, _) {
        " "
        <button class="link" on.click={state.open_gap(Gap { place: state.district, month })}>
          "See who’s missing"
        </button>
      }
    </p>
    if state.district is none and @wording.tone != :fall { <LocalFalls/> }
  </div>
}

// A reassuring verdict on the region mustn't bury a district where visits really fell.
view LocalFalls() {
  live fallen =
    state.districts.filter(district => words.wording(state.verdict_on(district)).tone == :fall)

  if @fallen.is_empty() { return }
  <div class="local-falls">
    "But visits did fall in "
    for i, district in @fallen key district.id {
      if i > 0 {
        if i == @fallen.size - 1 { " and " } else { ", " }
      }
      <button class="link" on.click={state.drill_to(district)}>{district.name}</button>
    }
    "."
  </div>
}

pub view TrendCards() {
  live changes: Trends? = if state.place_verdict is :called(_, found, _) { found } else { none }
  live steady = reported_throughout(state.place_figures)
  live totals = compare(state.place_figures, state.quarter)

  <div class="trend-cards">
    <TrendCard series={:reported} change={@changes?.reported}>
      <p>{reported_span(@totals)}</p>
      <p>"Whatever was sent, as it was typed"</p>
    </TrendCard>
    <TrendCard series={:steady} change={@changes?.steady}>
      if not @steady.is_empty() { <p>{reported_span(compare(@steady, state.quarter))}</p> }
      <p>"{steady_share_of(state.place_figures, state.quarter)}% of the usual volume"</p>
      <p>
        "{facilities_in(@steady).size.with_commas()} of {facilities_in(state.place_figures).size.with_commas()} facilities have a clean record"
      </p>
    </TrendCard>
    <TrendCard series={:estimated} change={@changes?.estimated}>
      if @changes is not none {
        <p class="estimate">
          "{estimated_count(@totals.before.with_estimates())} → {estimated_count(@totals.after.with_estimates())}"
        </p>
      }
      <p>"Assumes silent facilities stayed open"</p>
    </TrendCard>
  </div>
}

view TrendCard(series: Series, change: Change?, children: view()) {
  <div class="trend-card series-{series.name}">
    <h3><span class="swatch"></span>{series.label}</h3>
    if change is some(amount) {
      <strong>{words.percent(amount)}</strong>
    } else {
      <strong class="withheld">"Not called"</strong>
    }
    children()
  </div>
}

fn reported_span(totals: Comparison) -> Text {
  "{reported_count(totals.before.reported)} → {reported_count(totals.after.reported)}"
}
