// Lets her choose the notes' example on the proof sheet, and says what she chose.
import ../advice/survey { Column, points }
import ../examples/choice { Choice, Obstacle }
import ../notes/notes { quote_choice }
import ../state

table explain(obstacle: Obstacle) -> Str {
  :skipped   => "The old font can’t set that sample."
  :private   => "Your own text is never quoted in the notes."
  :estimated => "An example in a column needs the old font’s file. Open it under Font."
  :unmoved   => "Both versions break alike in that column, so it makes no example."
}

pub view UseInNotes(sample: Text, column: Column) {
  live choice = Choice { sample, column, style: state.style }
  live obstacle = obstacle_to(@choice)

  fn choose() {
    chosen = @choice
    state.update_interview(it => it.example_choice = copy chosen)
  }

  <div class="row use-in-notes">
    <button disabled={@obstacle is not none} aria-describedby="use-hint" on.click={choose()}>
      "Use in the notes"
    </button>
    <span class="hint" id="use-hint" role="status">
      if @obstacle is some(obstacle) {
        {explain(obstacle)}
      } else if state.interview.example_choice == @choice {
        "The notes now quote this."
      }
    </span>
  </div>
}

// The choice is of the style that's showing.
fn obstacle_to(choice: Choice) -> Obstacle? {
  (release, survey) = (state.assessment.release, state.assessment.survey)
  _ = quote_choice(release, survey, choice, state.old_file is not none) catch obstacle {
    return obstacle
  }

  none
}

pub view ChosenExample(obstacle: Obstacle?) {
  choice = state.interview.example_choice else return

  <div class="stack chosen-example">
    <p>"You chose the example: " <b>{describe(choice)}</b></p>
    if obstacle is some(found) {
      <p class="alert warning" role="alert">"The notes can’t use it for now. {explain(found)}"</p>
    }
    <button class="small" on.click={state.update_interview(it => it.example_choice = none)}>
      "Let the page choose"
    </button>
  </div>
}

fn describe(choice: Choice) -> Text {
  layout = "{choice.sample}, {points(choice.column)} pt"
  style = choice.style else return layout
  label = state.roster?.before.get(style) else return layout
  "{label.style}, {layout}"
}
