// The form round each step's fields, with its heading, its problems and its buttons.
import ../interview/steps { Step }
import ../navigation { StepButtons }
import ./changes_step { ChangesStep }
import ./font_step { FontStep }

pub view Question(step: Step) {
  <form class="sheet question" autocomplete="off" on.submit={navigation.go_on()}>
    <h2 id="question" tabindex="-1">{step.question}</h2>
    match step {
      :changes => <ChangesStep/>
      :font => <FontStep/>
      else => {}
    }
    if navigation.problems.first() is some(problem) {
      <p class="alert danger" role="alert">{problem.message}</p>
    }
    <StepButtons/>
  </form>
}
