// Which step is showing. That's in the address, so the browser's Back button goes back a step.
import icons { Icon }
import router
import ./family/judging { in_style }
import ./interview/answers { Answers }
import ./interview/reading { Problem }
import ./interview/steps { Step, steps }
import ./state

// A family is asked each step that any of its styles calls for.
pub live asked = if state.family is some(family) {
  steps(Answers { topics: state.styles.flat_map(style => family.topics_of(style)) })
} else {
  steps(state.answers)
}

live wanted = Step.from_name(router.query("step") else "") else Step.changes
live position = @asked.find(@wanted) else 0

pub live step = @asked[@position]

// Nobody is scolded for a field that she hasn't reached, so problems wait until she tries to go on.
var checked_step: Step? = none

pub live problems = if @checked_step == @step {
  shown_problems().filter(it => it.step == @step)
} else {
  []
}

// In a family, they're its own and the showing style's, which needn't have anything ticked.
fn shown_problems() -> List<Problem> {
  family = state.family else return state.assessment.problems
  var found = family.problems()
  if state.style is some(style) and family.is_changed(style) {
    found += state.assessment.problems.map(it => in_style(it, style, family.roster.before[style]))
  }

  found
}

pub fn show_style(style: Str) { router.replace("?step={@step.name}&style={style}") }

// The advice opens on the gravest style, and a question on one that it's about.
fn style_for(target: Step) -> Text? {
  family = try state.family
  if target == :verdict and state.family_assessment?.verdict is some(verdict) {
    return verdict.styles.first_where(it => it.compared is not none)?.style
  }

  ([try state.style] + state.styles).first_where(
    style => steps(Answers { topics: family.topics_of(style) }).has(target)
  )
}

// The row that she's being taken to, until its table has shown it.
pub var wanted_row: Int? = none

pub fn reach_row() { @wanted_row = none }

// It shows the problem that she's going there to mend, if there is one.
pub action go_to(target: Step, problem: Problem? = none) {
  restart if running

  @checked_step = problem?.step
  if (problem?.style else style_for(target)) is some(shown) {
    router.push("?step={target.name}&style={shown}")
  } else {
    router.push("?step={target.name}")
  }

  await next_draw()
  Window.focus("question")
  Window.scroll_to("top")
  if problem?.style is not none { @wanted_row = problem?.row_id }
}

pub fn go_on() {
  @checked_step = @step
  if @problems.is_empty() and @asked.get(@position + 1) is some(next) { go_to(next) }
}

pub view StepList() {
  <nav class="steps" aria-label="Steps">
    for number, each_step in @asked key each_step.name {
      <button
        class="plain"
        aria-label="Go to {each_step.label}"
        aria-current={if each_step == @step { "step" }}
        on.click={go_to(each_step)}
      >
        <span class="step-number">"{number + 1}"</span>
        <span class="step-label">{each_step.label}</span>
      </button>
    }
  </nav>
}

pub view StepButtons() {
  <footer class="row">
    if @asked.get(@position - 1) is some(previous) {
      <button type="button" class="ghost" on.click={go_to(previous)}>
        <Icon name={icons.arrow_left}/>"Back"
      </button>
    }
    <button class="primary end">
      if @asked.get(@position + 1) == Step.verdict { "See the advice" } else { "Continue" }
      <Icon name={icons.arrow_right}/>
    </button>
  </footer>
}
