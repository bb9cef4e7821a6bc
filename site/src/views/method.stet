// The method, in the words that an analyst would need to defend it.
import ../rules/doubts { doubt_factor }
import ../rules/estimates { least_neighbors }
import ../rules/silence { notable_silence }
import ../rules/trends { least_steady_share }
import ../rules/verdict { notable }
import ../state

pub view Method() {
  <footer>
    <h2>"How the page decides"</h2>
    <div class="points">
      <Point title="Missing isn’t zero">
        "A facility that reports no visits counts as having reported. One that sends nothing is a gap, "
        "and if a whole district sends nothing, its line breaks."
      </Point>
      <Point title="Usual volume">
        "A facility’s usual volume is its median working month in {state.period.first_year}, or else in {state.period.first_year + 1}. "
        "With none, it takes the median of the other facilities’. "
        "A silent hospital is thus a bigger gap than a silent clinic. "
        "One that reported zero for all of a quarter, in both years, is left out of that quarter’s shares."
      </Point>
      <Point title="Estimates">
        "A gap gets its usual volume, scaled by how busy the district’s median open facility was that month. "
        "With fewer than {least_neighbors} such reports there, the region’s is used."
      </Point>
      <Point title="Likely typing errors">
        "A figure other than zero is doubted if it’s {doubt_factor} or more times too large or too small. "
        "It stays in the reported total, but isn’t usable, so the estimated trend replaces it. "
        "Three or more months in a row that are all that low, or all that high, are believed."
      </Point>
      <Point title="Calling a trend">
        "Each compared month needs usable reports for {state.bar}% of the usual volume. A fall is "
        "{notable / 10}% or more with gaps estimated, checked against the facilities that reported throughout "
        "if they hold {least_steady_share}% of the usual volume."
      </Point>
      <Point title="What can fool it">
        "A facility that closes may go silent too, and its estimate then hides a real fall. "
        "No method can see that in the reports, so phone the ones that matter most. "
        "A verdict warns of it when the quarter’s gaps come to {notable_silence}% of the visits a year before."
        if state.showing is :file(_) {
          " A file can’t show that a facility hadn’t opened yet, so give zeros for those months."
        }
      </Point>
    </div>
  </footer>
}

view Point(title: Str, children: view()) {
  <div>
    <h3>{title}</h3>
    <p class="hint">children()</p>
  </div>
}
