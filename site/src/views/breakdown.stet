// Splits the reported change into its three causes.
import ../rules/trends { Change }
import ../state
import ./words { Tone }

pub view Breakdown() {
  <section class="panel">
    <hgroup>
      <h2>"What moved the total"</h2>
      <p class="hint">"An estimate of each cause, in percentage points."</p>
    </hgroup>
    if state.place_verdict is :called(_, changes, _) {
      largest = max(changes.from_gaps.abs(), max(changes.from_typos.abs(), changes.estimated.abs()))
      <dl class="causes">
        <Cause label="Missing reports" part={changes.from_gaps} largest={largest} tone={:gaps}/>
        <Cause
          label="Likely typing errors"
          part={changes.from_typos}
          largest={largest}
          tone={:doubt}
        />
        <Cause
          label="Change in visits"
          part={changes.estimated}
          largest={largest}
          tone={if changes.estimated < 0 { :fall } else { :calm }}
        />
        <div class="sum">
          <dt>"Change as reported"</dt><dd>{words.percent(changes.reported)}</dd>
        </div>
      </dl>
    } else {
      <p>"No trend has been called, so there’s none to explain."</p>
    }
  </section>
}

// The bar grows from the middle, to the left for a fall and to the right for a rise.
view Cause(label: Str, part: Change, largest: Change, tone: Tone) {
  <div class="tone-{tone.name}">
    <dt>{label}</dt>
    <dd class="track" aria-hidden="true">
      <span class.falling={part < 0} style.width="{part.abs() * 50 / max(1, largest)}%"></span>
    </dd>
    <dd class="estimate">{words.points(part)}</dd>
  </div>
}
