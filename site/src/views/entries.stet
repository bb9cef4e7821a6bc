// Typing in what a facility said, and the list of what's been typed.
import icons { Icon }
import ../calls { Call }
import ../opened/cells { count_from, count_rule }
import ../opened/entering { Entry }
import ../own_file
import ../rules/figures { Figure }
import ../state

pub view EntryForm(figure: Figure, on.close) {
  var typed = ""
  var is_refused = false
  live error_id: HtmlName = "entry-error-{figure.facility.id}"

  fn save() {
    visits = count_from(@typed) else {
      @is_refused = true
      return
    }

    own_file.enter(figure, visits)
    on.close()
  }

  <form class="entry-form" on.submit={save()} on.keydown.escape.prevent={on.close()}>
    <label>
      "Visits in {state.period.full_name(figure.month)}"
      <input
        autofocus
        inputmode="numeric"
        autocomplete="off"
        aria-invalid={@is_refused}
        aria-describedby={if @is_refused { @error_id }}
        value={edit @typed}
      />
    </label>
    <button class="primary">"Save"</button>
    <button type="button" on.click={on.close()}>"Cancel"</button>
    if @is_refused {
      <p id={@error_id} class="danger" role="alert">"Type {count_rule}."</p>
    }
  </form>
}

pub view Entries() {
  // This takes the focus when an entry's button goes.
  <section class="panel" tabindex="-1">
    <hgroup>
      <h2>"Figures you entered"</h2>
      <p class="hint">
        "Phone a facility, and enter its figure from any gap. To keep your entries, download the region’s CSV."
      </p>
    </hgroup>
    if not own_file.entries.is_empty() {
      <ul class="entries">
        for call, entry in own_file.entries key "{call.facility_id}.{call.month}" {
          <Entered call={call} entry={entry}/>
        }
      </ul>
    }
    <div class="row">
      <span class="hint">{own_file.entries.size.with_noun("entry", "entries")}</span>
      <button
        class="small end"
        disabled={own_file.entries.is_empty()}
        on.click={own_file.start_over()}
      >
        <Icon name={icons.rotate_ccw}/>"Start over"
      </button>
    </div>
  </section>
}

view Entered(call: Call, entry: Entry) {
  whose = "{entry.facility.name}, {entry.facility.district.name}"
  month = state.period.full_name(call.month)
  replaced = entry.replaced?.with_commas() else "a missing report"

  <li>
    <b>{whose}</b>
    <small>"{month}: {entry.visits.with_commas()} in place of {replaced}"</small>
    <button
      class="small"
      aria-label="Take back {whose}, {month}"
      on.click={own_file.take_back(call)}
    >
      "Take back"
    </button>
  </li>
}
