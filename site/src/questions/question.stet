// The form round each step's fields, with its heading, its problems and its buttons.
import ../interview/steps { Step }
import ../navigation { StepButtons }
import ./changes_step { ChangesStep }
import ./customers_step { CustomersStep }
import ./font_step { FontStep }
import ./measurement_steps { HeightsStep, PairsStep, RemovalsStep, WidthsStep }

pub view Question(step: Step) {
  <form class="sheet question" autocomplete="off" on.submit={navigation.go_on()}>
    <h2 id="question" tabindex="-1">{step.question}</h2>
    match step {
      :changes => <ChangesStep/>
      :font => <FontStep/>
      :widths => <WidthsStep/>
      :pairs => <PairsStep/>
      :heights => <HeightsStep/>
      :removals => <RemovalsStep/>
      :customers => <CustomersStep/>
      :verdict => {}
    }
    if navigation.problems.first() is some(problem) {
      <p class="alert danger" role="alert">{problem.message}</p>
    }
    <StepButtons/>
  </form>
}
