// What the analyst's file has to look like.
import icons { Icon }
import widgets/dialog
import ../opened/cells { count_rule }
import ../opened/dataset { most_districts, most_facilities }

const example = """
  district,facility,year,month,reported
  North,Hill Clinic,2023,3,"1,250"
  North,Hill Clinic,2023,4,
  """

pub view FileFormButton() {
  var is_open = false

  <button class="small ghost" on.click={@is_open = true}>
    <Icon name={icons.info}/>"File format"
  </button>
  if @is_open {
    <dialog.Dialog class="form-dialog" aria-labelledby="form-title" on.close={@is_open = false}>
      <header>
        <h2 id="form-title">"What the file needs"</h2>
        <button class="ghost icon" aria-label="Close" on.click={@is_open = false}>
          <Icon name={icons.x}/>
        </button>
      </header>
      <FileForm/>
    </dialog.Dialog>
  }
}

pub view FileForm() {
  <div class="file-form">
    <p>
      "Give a UTF-8 CSV file with a row for each facility’s month. It’s read on this device, and sent nowhere."
    </p>
    <pre>{example}</pre>
    <ul>
      <li>
        "The header names those five columns, in any order. An optional status column keeps “late” and “by phone”. "
        "A figure of 0 with the status “missing” is refused. "
        "Other statuses and columns are ignored, and so are capitals and surrounding spaces."
      </li>
      <li>"A month is 1 to 12. A figure is {count_rule}, with or without thousands commas."</li>
      <li>
        "An empty figure or an absent row is a missing report. "
        <b>"Give zeros for the months before a facility opened,"</b>
        " or they’ll be estimated as gaps."
      </li>
      <li>
        "The rows are from exactly two consecutive years. The file covers the months from its earliest row to its latest, "
        "which have to include all of the same quarter in both years."
      </li>
      <li>
        "A facility is known by its district and name together, and has each month once at most. "
        "There may be {most_districts} districts and {most_facilities.with_commas()} facilities."
      </li>
    </ul>
  </div>
}
