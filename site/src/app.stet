import icons { Icon }
import ./state
import ./views/chart { Chart }
import ./views/summary { Headline, TrendCards }
import ./views/words

view Page() {
  <div class="page">
    <header>
      <span class="name"><Icon name={icons.activity}/>"Trends With Missing Reports"</span>
      <span class="hint">"Real places in Ethiopia, with invented facilities and figures"</span>
    </header>
    <main>
      <div class="lead">
        <p class="hint">
          "{state.place_name}: clinic visits, {words.this_year(state.quarter)} against {words.last_year(state.quarter)}"
        </p>
        <Headline/>
      </div>
      <section class="panel" aria-label="Three trends">
        <TrendCards/>
        <Chart/>
      </section>
    </main>
  </div>
}
