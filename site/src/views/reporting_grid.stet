// Who reported in which month. Its columns line up with the chart's months.
import extra/data_table/cells { Cell, move_for }
import ../rules/calendar { short_name }
import ../rules/figures { facilities_in }
import ../state { Gap }
import ./grid_rows { GridRow, Shade, rows_for }
import ./pager { Pager, rows_a_page, rows_in_sight }
import ./words

pub view ReportingGrid() {
  <section class="panel">
    <hgroup>
      <h2>"Who reported"</h2>
      <p class="hint">
        "A number is the percentage of the usual volume with a usable report. "
        <b>"Click a gap to see whose figures matter most."</b>
      </p>
    </hgroup>
    <Pages key={state.district?.id else ""}/>
    <Legend/>
  </section>
}

view Pages() {
  var page = 1

  if state.district is not none {
    count = facilities_in(state.place_figures).size
    <Pager page={edit @page} count={count} page_size={rows_a_page} label="Pages of the grid"/>
  }
  <Squares key={@page} page={@page}/>
}

// Tab stops at one square, and the arrow keys move from there.
view Squares(page: Int) {
  var cursor = Cell { line: 0, column: state.period.month_count() - 1 }
  live rows =
    rows_for(state.place_name, state.district, state.place_figures, state.period, state.bar, page)

  fn move_cursor(event: KeyEvent) {
    if event.alt { return }
    move = move_for(event.key, event.ctrl or event.meta, false) else return
    event.prevent_default()
    last = Cell { line: @rows.size - 1, column: state.period.month_count() - 1 }
    @cursor = @cursor.after(move, last, @rows.size)
    Window.focus("square-{@cursor.line}-{@cursor.column}")
  }

  <div class="scroller" class.long={@rows.size > rows_in_sight}>
    <table role="grid" aria-label="Reports by month" on.keydown={move_cursor(event)}>
      <thead><MonthNames/></thead>
      <tbody>
        for i, row in @rows key i {
          <tr class.whole={i == 0}>
            <th scope="row"><RowName row={row}/></th>
            for column, square in row.squares {
              (here, month) = (Cell { line: i, column }, square.month)
              <td class.compared={state.quarter.compares(month)}>
                <button
                  id="square-{i}-{column}"
                  class="plain square shade-{square.shade.name}"
                  tabindex={if here == @cursor { 0 } else { -1 }}
                  aria-label={square.description}
                  data-tip={square.description}
                  on.focus={@cursor = here}
                  on.click={state.open_gap(Gap {
                    place: row.place,
                    month,
                    facility_id: row.facility_id,
                  })}
                >
                  {square.mark}
                  if square.has_doubts { <span class="diamond"></span> }
                </button>
              </td>
            }
          </tr>
        }
      </tbody>
    </table>
  </div>
}

view MonthNames() {
  <tr>
    <td class="corner"></td>
    for month in state.period.months() {
      <th scope="col" class.compared={state.quarter.compares(month)}>
        if month % 3 == 0 {
          <b class.repeated={not words.names_its_year(month, state.period)}>
            "{state.period.year_of(month)}"
          </b>
        }
        {short_name(month)}
      </th>
    }
  </tr>
}

view RowName(row: GridRow) {
  if row.place == state.district {
    {row.label}
  } else {
    <button class="link" on.click={state.drill_to(row.place)}>{row.label}</button>
  }
}

view Legend() {
  <ul class="legend">
    <Meaning shade={:complete}>"Reported"</Meaning>
    <Meaning shade={:large_gap}>"Has gaps"</Meaning>
    <Meaning shade={:too_little}>"Under {state.bar}%"</Meaning>
    if state.district is not none {
      <Meaning shade={:missing} mark="?">"Missing"</Meaning>
      <Meaning shade={:zero} mark="0">"Reported zero"</Meaning>
      <Meaning shade={:late} mark="L">"Came late"</Meaning>
      <Meaning shade={:phoned} mark="✓">"Phoned"</Meaning>
    }
    <li><span class="diamond"></span>"Likely typing error"</li>
  </ul>
}

view Meaning(shade: Shade, mark: Str = "", children: view()) {
  <li><span class="sample shade-{shade.name}">{mark}</span>children()</li>
}
