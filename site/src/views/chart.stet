// The three trends on one axis.
import ../invented/answer_key { true_visits }
import ../rules/calendar { short_name }
import ../rules/timeline { Point, timeline_of }
import ../scenario
import ../state
import ./plot { Axis }
import ./series { Series }
import ./words

// Tab stops at one month, and the arrow keys move from there.
pub view Chart() {
  var cursor: Int = state.period.last
  live points = timeline_of(state.place_figures, state.period, state.bar)
  live truth: List<Int> = if state.shows_truth {
    true_visits(scenario.invented, state.district)
  } else {
    []
  }

  live axis = Axis.reaching(max(highest(@points), @truth.max() else 0))

  fn move_cursor(event: KeyEvent) {
    if event.alt or event.meta { return }
    @cursor = match event.key {
      "ArrowLeft" => max(@cursor - 1, state.period.first)
      "ArrowRight" => min(@cursor + 1, state.period.last)
      else => return
    }

    event.prevent_default()
    Window.focus("month-{@cursor}")
  }

  <div
    class="chart"
    role="group"
    aria-label="Monthly visits in {state.place_name}, measured in three ways"
    on.keydown={move_cursor(event)}
  >
    for tick in @axis.ticks() {
      <div class="tick" aria-hidden="true" style.bottom="{@axis.percent_up(tick)}%">
        <span>{@axis.label(tick)}</span>
      </div>
    }
    <svg
      viewBox="0 0 {@points.size * plot.month_width} {plot.height}"
      preserveAspectRatio="none"
      aria-hidden="true"
    >
      <path class="band" d={@axis.band(values(:reported, @points), values(:estimated, @points))}/>
      if not @truth.is_empty() {
        <path class="curve series-truth" d={@axis.curve(@truth.map(visits => some(visits)))}/>
      }
      for series in reverse Series.all {
        <path class="curve series-{series.name}" d={@axis.curve(values(series, @points))}/>
      }
    </svg>
    for point in @points {
      <MonthColumn point={point} axis={@axis} cursor={edit @cursor}/>
    }
  </div>
  <ul class="legend">
    <li><span class="sample compared"></span>"Compared months"</li>
    <li><span class="sample thin"></span>"Too little reported to estimate a trend"</li>
    <li><span class="diamond"></span>"Includes a likely typing error"</li>
  </ul>
}

view MonthColumn(point: Point, axis: Axis, edit cursor: Int) {
  <div
    id="month-{point.month}"
    role="img"
    aria-labelledby="readout-{point.month}"
    tabindex={if point.month == @cursor { 0 } else { -1 }}
    on.focus={@cursor = point.month}
    class="month"
    class.compared={state.quarter.compares(point.month)}
    class.thin={point.with_estimates is none}
    class.second-half={2 * point.month > state.period.first + state.period.last}
    class.starts-quarter={point.month % 3 == 0}
  >
    for series in reverse Series.all {
      visits = series.value_at(point) else continue
      <span
        class="dot series-{series.name}"
        class.diamond={series == :reported and point.has_doubts}
        style.bottom="{axis.percent_up(visits)}%"
      ></span>
    }
    <span class="month-name">
      {short_name(point.month)}
      if words.names_its_year(point.month, state.period) {
        <b>"{state.period.year_of(point.month)}"</b>
      }
    </span>
    <Readout point={point}/>
  </div>
}

view Readout(point: Point) {
  <div id="readout-{point.month}" class="readout">
    <b>{state.period.full_name(point.month)}</b>
    for series in Series.all {
      <p class="series-{series.name}">
        <span class="swatch"></span>
        {series.label}
        <span class="amount">{amount(series, point)}</span>
      </p>
    }
    <p class="hint">"Covers {point.coverage}% of the usual volume"</p>
  </div>
}

fn amount(series: Series, point: Point) -> Text {
  if series != :estimated { return words.reported_count(series.value_at(point)) }
  point.with_estimates.map(words.estimated_count) else "Too little data"
}

fn values(series: Series, points: [Point]) -> List<Int?> {
  points.map(point => series.value_at(point))
}

fn highest(points: [Point]) -> Int {
  Series.all.flat_map(series => points.filter_map(point => series.value_at(point))).max() else 0
}
