// Chooses between the invented scenarios and the analyst's own file.
import icons { Icon }
import uploads
import ../own_file { Refused }
import ../scenario
import ../state
import ./file_form { FileForm, FileFormButton }

const bad_rows_shown = 10

pub view Sources() {
  <div class="row sources" tabindex="-1">
    if state.showing is :scenario {
      <span class="hint">"Scenario {scenario.number}"</span>
      <button class="small" on.click={scenario.invent_another()}>
        <Icon name={icons.dices}/>"Invent another"
      </button>
    }
    if state.showing is :file(_) {
      <button class="small" on.click={state.close_file()}>
        <Icon name={icons.x}/>"Close file"
      </button>
    } else if own_file.opened is not none {
      <button class="small" on.click={own_file.go_to(none)}>
        <Icon name={icons.file_spreadsheet}/>"Return to your file"
      </button>
    }
    if state.showing is not :file_wanted {
      <OpenButton class="small"/>
      <FileFormButton/>
    }
  </div>
}

view OpenButton(class: Literal) {
  <uploads.FileButton
    class={class}
    accept=".csv,text/csv"
    multiple={false}
    on.files={for file in value { own_file.open(file, state.bar) }}
  >
    <Icon name={icons.folder_open}/>"Open a file"
  </uploads.FileButton>
}

pub view FileWanted() {
  <main class="panel wanted">
    <h1>"Open the file to see its figures"</h1>
    <p>
      "This address is for a file that isn’t open. The address holds none of its names or figures."
    </p>
    <div class="row">
      <OpenButton class="primary"/>
      <button on.click={scenario.show_last()}>"See the invented scenarios"</button>
    </div>
    <h2>"What the file needs"</h2>
    <FileForm/>
  </main>
}

pub view RefusalNotice(refused: Refused) {
  bad_rows = refused.why.bad_rows
  more = bad_rows.size - bad_rows_shown

  <section class="panel refusal tone-fall" role="alert">
    <h2>"{refused.file_name} wasn’t opened"</h2>
    <p>"{refused.why.reason} Nothing was taken from it."</p>
    if not bad_rows.is_empty() {
      <ul>
        for bad in bad_rows[..min(bad_rows.size, bad_rows_shown)] {
          <li><b>"Line {bad.line}: "</b>{bad.reason}</li>
        }
      </ul>
    }
    if more > 0 {
      <p>"And {more.with_noun("more bad row", "more bad rows")}."</p>
    }
    <div class="row">
      <button class="small" on.click={own_file.dismiss_refusal()}>"Dismiss"</button>
    </div>
  </section>
}
