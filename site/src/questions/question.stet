// The form round each step's fields, with its heading, its problems and its buttons.
import ../interview/steps { Step, steps }
import ../navigation { StepButtons }
import ../state
import ./changes_step { ChangesStep }
import ./customers_step { CustomersStep }
import ./family_styles { StylePicker }
import ./font_step { FontStep }
import ./measurement_steps { HeightsStep, PairsStep, RemovalsStep, WidthsStep }

pub view Question(step: Step) {
  <form class="sheet question" autocomplete="off" on.submit={navigation.go_on()}>
    <h2 id="question" tabindex="-1">{step.question}</h2>
    <StylePicker/>
    match step {
      :changes => <ChangesStep/>
      :font => <FontStep/>
      :widths | :pairs | :heights | :removals => <Measurements
        key={state.style else ""}
        step={step}
      />
      :customers => <CustomersStep/>
      :verdict => {}
    }
    if navigation.problems.first() is some(problem) {
      <p class="alert danger" role="alert">{problem.message}</p>
    }
    <StepButtons/>
  </form>
}

view Measurements(step: Step) {
  if not steps(state.answers).has(step) {
    <p class="muted">"This isn’t ticked for this style. You can tick it under Changes."</p>
    return
  }

  match step {
    :widths => <WidthsStep/>
    :pairs => <PairsStep/>
    :heights => <HeightsStep/>
    else => <RemovalsStep/>
  }
}
