// Which step is showing. That's in the address, so the browser's Back button goes back a step.
import icons { Icon }
import router
import ./interview/steps { Step, steps }
import ./state

live asked = steps(state.answers)
live wanted = Step.from_name(router.query("step") else "") else Step.changes
live position = @asked.find(@wanted) else 0

pub live step = @asked[@position]

// Nobody is scolded for a field that she hasn't reached, so problems wait until she tries to go on.
var checked_step: Step? = none

pub live problems =
  state.assessment.problems.filter(it => it.step == @step and @checked_step == @step)

pub action go_to(target: Step, shows_problems: Bool = false) {
  restart if running

  @checked_step = if shows_problems { some(target) } else { none }
  router.push("?step={target.name}")
  await next_draw()
  Window.focus("question")
  Window.scroll_to("top")
}

pub fn go_on() {
  @checked_step = @step
  if @problems.is_empty() and @asked.get(@position + 1) is some(next) { go_to(next) }
}

pub view StepList() {
  <nav class="steps" aria-label="Steps">
    for number, each_step in @asked key each_step.name {
      <button
        class="plain"
        aria-label="Go to {each_step.label}"
        aria-current={if each_step == @step { "step" }}
        on.click={go_to(each_step)}
      >
        <span class="step-number">"{number + 1}"</span>
        <span class="step-label">{each_step.label}</span>
      </button>
    }
  </nav>
}

pub view StepButtons() {
  <footer class="row">
    if @asked.get(@position - 1) is some(previous) {
      <button type="button" class="ghost" on.click={go_to(previous)}>
        <Icon name={icons.arrow_left}/>"Back"
      </button>
    }
    <button class="primary end">
      if @asked.get(@position + 1) == Step.verdict { "See the advice" } else { "Continue" }
      <Icon name={icons.arrow_right}/>
    </button>
  </footer>
}
