// Lets the analyst see how close the verdict came.
import ../invented/answer_key { districts_with, true_change }
import ../invented/stories { Story }
import ../scenario
import ../state
import ./words

pub view Truth() {
  <div class="truth series-truth">
    <label>
      <input
        type="checkbox"
        role="switch"
        checked={state.shows_truth}
        on.change={scenario.show_truth(checked)}
      />
      "Reveal what really happened"
    </label>
    if state.shows_truth { <AnswerKey/> }
  </div>
}

view AnswerKey() {
  if true_change(scenario.invented, state.district, state.quarter) is some(change) {
    <p>
      <span class="swatch"></span>
      <strong>"Visits were really {words.movement(change)}."</strong>
      " No analyst could see this, and the verdict doesn’t use it."
    </p>
  }
  <ul>
    for story in reverse Story.all {
      names =
        districts_with(scenario.invented, story, state.district).map(district => district.name)
      if not names.is_empty() { <li><b>"{names.join(", ")}: "</b>{story.telling}</li> }
    }
  </ul>
}
