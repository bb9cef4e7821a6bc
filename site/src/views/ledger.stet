// The totals of a place's parts, and of the place itself.
import browser
import fields
import icons { Icon }
import extra/data_table { Query, column }
import ../rules/changes { Changes, LedgerRow, biggest_fall_first, row_for }
import ../rules/spreadsheet { to_csv }
import ../rules/tally { Subtotal, tally_of }
import ../rules/trends { Change }
import ../state
import ./pager { Pager, rows_a_page, rows_in_sight }
import ./words { estimated_count, reported_count }

const doubt_warning = "Includes a likely typing error"

// This is outside the view, so that it lasts when Back leaves a file.
var is_fall_first = false

// extra/data_table can't sort by what a variant holds, so each change is also given as a sort key.
data SortableRow {
  subtotal: Subtotal,
  changes: Changes,
  by_reported: Change?,
  by_estimated: Change?,
}

SortableRow is fields.Fields

fn sortable(row: LedgerRow) -> SortableRow {
  LedgerRow { subtotal, changes } = row
  keys: (Change, Change)? = if changes is :called(reported, estimated) {
    (reported, estimated)
  } else {
    none
  }

  SortableRow { subtotal, changes, by_reported: keys?.0, by_estimated: keys?.1 }
}

pub view Ledger() {
  var query = Query { page_size: rows_a_page }

  // A heading breaks only where it says to, since a browser would break it after a quarter's dash.
  live columns = [
    column("subtotal.name", if state.district is none { "District" } else { "Facility" }),
    column("by_reported", "Change\nas reported"),
    column("by_estimated", "Change, gaps\nestimated", cell_class: "estimated-column"),
    column("subtotal.reported_before", "Reported,\n{words.last_year(state.quarter, state.period)}"),
    column("subtotal.reported", "Reported,\n{words.this_year(state.quarter, state.period)}"),
    column(
      "subtotal.reports_missing_before",
      "Reports missing,\n{words.last_year(state.quarter, state.period)}",
    ),
    column(
      "subtotal.reports_missing",
      "Reports missing,\n{words.this_year(state.quarter, state.period)}",
    ),
    column("subtotal.gap_estimate", "Estimated\nin gaps", cell_class: "estimated-column"),
    column("subtotal.typo_adjustment", "Typo\nadjustment", cell_class: "estimated-column"),
    column("subtotal.with_estimates", "With\nestimates", cell_class: "estimated-column"),
  ]
  live tally = tally_of(state.place_name, state.district, state.place_figures, state.quarter)
  live rows = @tally.subtotals.map(subtotal => row_for(subtotal, state.bar))
  live ordered = (if @is_fall_first { biggest_fall_first(@rows) } else { @rows }).map(sortable)
  live table =
    data_table.table(@ordered, row => row.subtotal.name, @columns, @query, on.query: follow(value))

  // The table has one order at a time, which is the switch's or a heading's.
  fn follow(latest: Query) {
    @query = latest
    if latest.sort != "" { @is_fall_first = false }
  }

  fn set_fall_first(is_on: Bool) {
    @is_fall_first = is_on
    @table.show(@query.with_sort("").with_page(1))
  }

  task start_at_first_page {
    restart on state.district

    @query.page = 1
  }

  <section class="panel ledger" class.long={@tally.subtotals.size > rows_in_sight}>
    <header>
      <hgroup>
        <h2>"How it adds up"</h2>
        <p class="hint">
          "Each column of visits or reports adds up exactly to its last row"
          if @table.page_count > 1 { ", over all the pages" }
          ". The tinted columns hold the estimates for {words.this_year(state.quarter, state.period)}."
        </p>
      </hgroup>
      <button on.click={download()}><Icon name={icons.download}/>"Download CSV"</button>
    </header>
    <label>
      <input
        type="checkbox"
        role="switch"
        checked={@is_fall_first}
        on.change={set_fall_first(checked)}
      />
      "Biggest fall first"
    </label>
    <Pager
      page={edit @query.page}
      count={@tally.subtotals.size}
      page_size={rows_a_page}
      label="Pages of the table"
    />
    <data_table.Table
      table={@table}
      label="Visits in {state.place_name}"
      cards={false}
      class="pin-first"
    >
      view body() {
        for index, row in @table.page key row.id {
          <data_table.TableRow table={@table} index={index} row={row} cell={Amount}/>
        }
        <tr class="whole">
          for shown in @columns key shown.field {
            <td><Amount row={sortable(row_for(@tally.whole, state.bar))} field={shown.field}/></td>
          }
        </tr>
      }
    </data_table.Table>
    <p class="hint">
      "A change comes from its own row’s figures. It isn’t called unless each compared month has usable "
      "reports for {state.bar}% of that row’s usual volume. Estimates assume that silent facilities stayed open."
    </p>
    <ul class="legend"><li><span class="diamond"></span>{doubt_warning}</li></ul>
  </section>
}

view Amount(row: SortableRow, field: Text) {
  subtotal = row.subtotal

  match field {
    "by_reported" => <Percentage changes={row.changes} is_estimate={false}/>
    "by_estimated" => <Percentage changes={row.changes} is_estimate={true}/>
    "subtotal.reported_before" => <Reported
      visits={subtotal.reported_before}
      has_doubts={subtotal.had_doubts_before}
    />
    "subtotal.reported" => <Reported
      visits={subtotal.reported}
      has_doubts={subtotal.typo_adjustment is not none}
    />
    "subtotal.reports_missing_before" => "{subtotal.reports_missing_before}"
    "subtotal.reports_missing" => "{subtotal.reports_missing}"
    "subtotal.gap_estimate" => <Estimate visits={subtotal.gap_estimate}/>
    "subtotal.typo_adjustment" => <Estimate visits={subtotal.typo_adjustment}/>
    "subtotal.with_estimates"
      if subtotal.gap_estimate is none
        and subtotal.typo_adjustment is none => "{reported_count(subtotal.reported)}"
    "subtotal.with_estimates" => <Estimate visits={subtotal.with_estimates}/>
    else => <span class="row-name">"{subtotal.name}"</span>
  }
}

view Percentage(changes: Changes, is_estimate: Bool) {
  match changes {
    :called(_, estimated) if is_estimate => <span class="estimate">{words.percent(estimated)}</span>
    :called(reported, _) => <span>{words.percent(reported)}</span>
    :no_baseline => <span class="muted">"No baseline"</span>
    :not_called => <span class="muted">"Not called"</span>
  }
}

view Reported(visits: Int?, has_doubts: Bool) {
  if has_doubts {
    <span class="diamond" role="img" aria-label={doubt_warning} data-tip={doubt_warning}></span>
  }
  {reported_count(visits)}
}

view Estimate(visits: Int?) {
  <span class="estimate">{visits.map(estimated_count) else "–"}</span>
}

fn download() {
  name = if state.showing is :scenario {
    "invented-visits-{state.district?.id else "sidama"}.csv"
  } else {
    "visits-{state.place_name}.csv"
  }

  Files.download(File([to_csv(state.place_figures, state.period)], name))
}
