// The totals of a place's parts, and of the place itself.
import browser
import fields
import icons { Icon }
import extra/data_table { column }
import ../rules/calendar { Quarter }
import ../rules/figures { Figure, at_facility, facilities_in, in_district, in_months }
import ../rules/places { District }
import ../rules/spreadsheet { to_csv }
import ../rules/trends { Comparison, compare }
import ../state
import ./words { estimated_count, reported_count }

const doubt_warning = "Includes a likely typing error"

pub data Line {
  name: Text,
  reports_missing: Int,
  reported_before: Int?,
  reported: Int?,
  had_doubts_before: Bool,
  gap_estimate: Int?,
  typo_adjustment: Int?,
  with_estimates: Int,
}

pub Line is fields.Fields

pub view Ledger() {
  live columns = [
    column("name", if state.district is none { "District" } else { "Facility" }),
    column("reported_before", "Reported, {words.last_year(state.quarter)}"),
    column("reported", "Reported, {words.this_year(state.quarter)}"),
    column("reports_missing", "Reports missing"),
    column("gap_estimate", "Estimated in gaps", cell_class: "estimated-column"),
    column("typo_adjustment", "Typo adjustment", cell_class: "estimated-column"),
    column("with_estimates", "With estimates", cell_class: "estimated-column"),
  ]
  live lines = lines_within(state.district, state.place_figures, state.quarter)
  live table = data_table.table(@lines, line => line.name, @columns)

  // This comes from the place's own figures. The rows are proved to add up to it.
  live whole = line_for("All of {state.place_name}", state.place_figures, state.quarter)

  <section class="panel ledger">
    <header>
      <hgroup>
        <h2>"How it adds up"</h2>
        <p class="hint">
          "Each column adds up exactly to its last row. The tinted columns hold the estimates for {words.this_year(state.quarter)}."
        </p>
      </hgroup>
      <button on.click={download()}><Icon name={icons.download}/>"Download CSV"</button>
    </header>
    <data_table.Table
      table={@table}
      label="Visits in {state.place_name}"
      cards={false}
      class="pin-first"
    >
      view body() {
        for index, row in @table.page key row.id {
          <data_table.TableRow table={@table} index={index} row={row} cell={Amount}/>
        }
        <tr class="whole">
          for shown in @columns key shown.field {
            <td><Amount line={@whole} field={shown.field}/></td>
          }
        </tr>
      }
    </data_table.Table>
    <ul class="legend"><li><span class="diamond"></span>{doubt_warning}</li></ul>
  </section>
}

view Amount(line: Line, field: Text) {
  match field {
    "reported_before" => <Reported
      visits={line.reported_before}
      has_doubts={line.had_doubts_before}
    />
    "reported" => <Reported visits={line.reported} has_doubts={line.typo_adjustment is not none}/>
    "reports_missing" => "{line.reports_missing}"
    "gap_estimate" => <Estimate visits={line.gap_estimate}/>
    "typo_adjustment" => <Estimate visits={line.typo_adjustment}/>
    "with_estimates"
      if line.gap_estimate is none
        and line.typo_adjustment is none => "{reported_count(line.reported)}"
    "with_estimates" => <Estimate visits={line.with_estimates}/>
    else => "{line.name}"
  }
}

view Reported(visits: Int?, has_doubts: Bool) {
  if has_doubts {
    <span class="diamond" role="img" aria-label={doubt_warning} data-tip={doubt_warning}></span>
  }
  {reported_count(visits)}
}

view Estimate(visits: Int?) {
  <span class="estimate">{visits.map(estimated_count) else "–"}</span>
}

fn download() {
  name = "invented-visits-{state.district?.name else "sidama"}.csv"
  Files.download(File([to_csv(state.place_figures)], name))
}

fn lines_within(place: District?, figures: [Figure], quarter: Quarter) -> List<Line> {
  if place is none {
    District.all.map(district => line_for(district.label, in_district(figures, district), quarter))
  } else {
    facilities_in(figures)
      .map(facility => line_for(facility.name, at_facility(figures, facility.id), quarter))
  }
}

fn line_for(name: Str, figures: [Figure], quarter: Quarter) -> Line {
  Comparison { before, after } = compare(figures, quarter)
  due = in_months(figures, quarter.months())
  due_before = in_months(figures, quarter.months_a_year_before())
  reports_missing = due.count(figure => figure.is_missing())
  has_doubts = due.any(figure => figure.is_doubted())
  Line {
    name,
    reports_missing,
    reported_before: before.reported,
    reported: after.reported,
    had_doubts_before: due_before.any(figure => figure.is_doubted()),
    gap_estimate: if reports_missing > 0 { after.gap_estimate } else { none },
    typo_adjustment: if has_doubts { after.typo_adjustment } else { none },
    with_estimates: after.with_estimates(),
  }
}
