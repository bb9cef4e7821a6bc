// The facilities behind one square of the grid, with those that matter most first.
import icons { Icon }
import widgets/dialog
import ../rules/coverage { coverage_of }
import ../rules/figures { Figure, in_month }
import ../rules/gaps { at_stake, follows_a_zero, months_silent, most_important_first }
import ../rules/places { District }
import ../rules/totals { total_of }
import ../state { Gap }
import ./entries { EntryForm }
import ./meter { CoverageMeter }
import ./pager { Pager, page_of }
import ./words { estimated_count, reported_count }

// A scenario's list always fits on one page.
const ranked_a_page = 150

pub view GapSheet(gap: Gap) {
  live due = in_month(state.figures_in(gap.place), gap.month)

  // It's on the left, so that it doesn't cover the latest months or the map.
  <dialog.Sheet
    side={:left}
    class="gap-sheet"
    aria-labelledby="gap-title"
    on.close={state.close_gap()}
  >
    <header>
      <h2 id="gap-title">"{state.name_of(gap.place)}, {state.period.full_name(gap.month)}"</h2>
      <button class="ghost icon" aria-label="Close" on.click={state.close_gap()}>
        <Icon name={icons.x}/>
      </button>
    </header>
    <MonthTotals due={@due}/>
    for figure in @due key figure.facility.id {
      if figure.facility.id == gap.facility_id and figure.is_usable() {
        <p class="chosen">"{figure.facility.name} {words.status(figure.reading)}."</p>
      }
    }
    <Ranking due={@due} gap={gap}/>
    <VerdictSoFar place={gap.place}/>
  </dialog.Sheet>
}

view MonthTotals(due: List<Figure>) {
  live total = total_of(due)

  <dl class="month-totals">
    <div>
      <dt>"Reports in"</dt>
      <dd>
        "{due.count(figure => not figure.is_missing()).with_commas()} of {due.size.with_commas()}"
      </dd>
    </div>
    <div><dt>"Reported visits"</dt><dd>{reported_count(@total.reported)}</dd></div>
    if due.any(figure => figure.is_missing()) {
      <div>
        <dt>"Estimated in gaps"</dt><dd class="estimate">{estimated_count(@total.gap_estimate)}</dd>
      </div>
    }
  </dl>
  <CoverageMeter label="Usual volume covered" covered={coverage_of(due)}/>
}

view Ranking(due: List<Figure>, gap: Gap) {
  // The order is fixed as the sheet opens, so that a call doesn't move the rows under the pointer.
  var order = most_important_first(due).map(figure => figure.facility.id)
  var page: Int = (@order.find_where(id => id == gap.facility_id) else 0) / ranked_a_page + 1
  live largest = max(1, due.map(at_stake).max() else 0)

  if @order.is_empty() {
    <p>"Nothing is missing. Every facility has a usable report for this month."</p>
    return
  }
  <hgroup>
    <h3>"Whose figures matter most"</h3>
    <p class="hint">
      "Ranked by the estimated visits at stake. "
      if state.showing is :scenario {
        "A pretend phone call gets the true figures for all of a facility’s unsettled months."
      } else {
        "Enter what a facility told you for this month: 0 if it was closed, or the same number to confirm a doubted one."
      }
    </p>
  </hgroup>
  <Pager page={edit @page} count={@order.size} page_size={ranked_a_page} label="Pages of the list"/>
  <ol class="ranking">
    for id in page_of(@order, @page, ranked_a_page) {
      figure = due.first_where(other => other.facility.id == id) else continue
      <Ranked figure={figure} gap={gap} largest={@largest}/>
    }
  </ol>
}

// The row has a tabindex so that it takes the focus when its button goes.
view Ranked(figure: Figure, gap: Gap, largest: Int) {
  var is_entering = false

  facility = figure.facility

  // In a file, two districts may each have a facility of the same name.
  district = if gap.place is none { ", {facility.district.name}" } else { "" }

  <li
    tabindex="-1"
    class.chosen={facility.id == gap.facility_id}
    class.doubted={figure.is_doubted()}
  >
    <b>{facility.name}</b>
    <small>
      if gap.place is none { "{facility.district.name} · " }{trouble(figure)}
    </small>
    if follows_a_zero(state.figures_at(figure.facility.id), figure) {
      <p class="after-zero">"Last report was zero, so it may have closed"</p>
    }
    <div class="weight" style.width="{at_stake(figure) * 100 / largest}%"></div>
    if figure.is_usable() {
      <span class="settled">
        <Icon name={icons.check}/>"{reported_count(figure.reported())} reported"
      </span>
    } else {
      <span class="stake estimate">
        {estimated_count(at_stake(figure))} if figure.is_doubted() { " off" }
      </span>
      if state.showing is :scenario {
        <button
          class="small"
          aria-label="Phone {facility.name}"
          on.click={state.phone(facility.id)}
        >
          <Icon name={icons.phone}/>"Phone"
        </button>
      } else if @is_entering {
        <EntryForm figure={figure} on.close={@is_entering = false}/>
      } else {
        <button
          class="small"
          aria-label="Enter figure for {facility.name}{district}"
          on.click={@is_entering = true}
        >
          <Icon name={icons.pencil}/>"Enter figure"
        </button>
      }
    }
  </li>
}

view VerdictSoFar(place: District?) {
  live wording = words.wording(state.verdict_on(place))

  <p class="so-far tone-{@wording.tone.name}" role="status">
    <small>"{state.name_of(place)}, {words.this_year(state.quarter, state.period)}"</small>
    <b>{@wording.headline}</b>
    if @wording.warning is some(warning) { <span class="silence">{warning}</span> }
  </p>
}

fn trouble(figure: Figure) -> Text {
  usually = "usually {figure.usual.with_commas()}"
  match figure.reading {
    :missing(_) => "{months_silent(state.figures_at(figure.facility.id), figure).with_noun("month", "months")} silent · {usually}"
    :doubted(typed, _) => "{typed.with_commas()} looks mistyped · {usually}"
    :usable(_, _) => usually
  }
}
