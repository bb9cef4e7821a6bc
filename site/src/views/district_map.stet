// A schematic map, with one hexagon for each district, roughly where it lies. A file's districts
// get plain tiles.
import ../rules/places { District }
import ../sidama { Woreda }
import ../state
import ./words

// The map is four hexagons wide and four rows high, and the rows overlap by a quarter.
const column_percent = 100.0 / 8.0
const row_percent = 75.0 / 3.25

// Returns a row and a column. Columns are half a hexagon wide, since the rows are staggered.
table position(woreda: Woreda) -> (Int, Int) {
  :hawassa_zuria => (0, 2)
  :wondo_genet   => (0, 4)
  :boricha       => (1, 1)
  :shebedino     => (1, 3)
  :gorche        => (1, 5)
  :loka_abaya    => (2, 0)
  :dale          => (2, 2)
  :arbegona      => (2, 4)
  :aleta_wendo   => (3, 1)
  :hula          => (3, 3)
  :bensa         => (2, 6)
  :aroresa       => (3, 5)
}

pub view DistrictMap() {
  <section class="panel">
    <hgroup>
      <h2>"District by district"</h2>
      <p class="hint">"Each gets its own verdict. Choose one to drill in."</p>
    </hgroup>
    if state.showing is :scenario {
      <Hexagons/>
    } else {
      <div class="tiles" role="group" aria-label="The districts, in order of name">
        for district in state.districts { <Tile district={district}/> }
      </div>
    }
    <ul class="legend">
      <li>
        <SilenceMark/>
        <span id="silence-legend">"Verdict assumes silent facilities stayed open"</span>
      </li>
    </ul>
  </section>
}

view Hexagons() {
  <div class="map" role="group" aria-label="Schematic map of the districts">
    for woreda in Woreda.all {
      (row, column) = position(woreda)
      <Tile
        district={woreda.district()}
        style.top="{F64(row) * row_percent}%"
        style.left="{F64(column) * column_percent}%"
      />
    }
  </div>
}

view Tile(district: District, ...button) {
  live wording = words.wording(state.verdict_on(district))
  live is_open = state.district == district

  <button
    class="plain tile tone-{@wording.tone.name}"
    aria-label="{district.name}: {@wording.label}"
    aria-describedby={if @wording.warning is not none { "silence-legend" }}
    aria-pressed={@is_open}
    on.click={state.drill_to(district)}
    ...
  >
    if @wording.warning is not none { <SilenceMark/> }
    <b>{district.name}</b>
    <span>{@wording.label}</span>
  </button>
}

view SilenceMark() { <i class="silence-mark" aria-hidden="true">"?"</i> }
