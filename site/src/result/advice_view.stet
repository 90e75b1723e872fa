// The advice and its reasons, or else what she still has to answer.
import ../advice/survey { Survey }
import ../advice/verdict { Advice, Verdict }
import ../interview/answers { Answers }
import ../interview/reading { Problem }
import ../interview/steps { steps }
import ../navigation
import ./wording

pub view AdviceView(verdict: Verdict, survey: Survey, answers: Answers) {
  live delivery = answers.delivery

  <section class="sheet advice is-{verdict.advice.name}">
    <ol class="scale">
      for advice in Advice.all {
        <li aria-current={advice == verdict.advice}>{wording.label(advice)}</li>
      }
    </ol>
    <div>
      <h1 id="question" tabindex="-1">{wording.headline(verdict.advice)}</h1>
      <p class="summary">{wording.summary(verdict.advice)}</p>
      <dl class="figures">
        <div><dt>"sample layouts"</dt><dd>"{survey.layouts()}"</dd></div>
        <div><dt>"break differently"</dt><dd>"{survey.moved()}"</dd></div>
        <div><dt>"gain or lose a line"</dt><dd>"{survey.resized()}"</dd></div>
      </dl>
    </div>
    <ul class="findings" aria-label="Reasons">
      for at, finding in verdict.findings key at {
        <li class.grave={finding.needs_new_name(@delivery)}>
          {wording.explain(finding, @delivery)}
        </li>
      }
      if verdict.advice == :quiet_fix {
        <li>"No width, pair spacing or line height changed."</li>
        <li>"No character was removed."</li>
      } else if survey.layouts() == 0 {
        <li>
          "No sample could be set, so reflow wasn’t measured."
          if steps(answers).has(:customers) { " Add your own text under Customers." }
        </li>
      } else if survey.moved() == 0 {
        <li>"The samples keep their line breaks, but that’s no promise for other documents."</li>
      }
      for caveat in wording.caveats(answers, verdict.advice) { <li class="caveat">{caveat}</li> }
    </ul>
  </section>
}

pub view Unfinished(problems: List<Problem>) {
  <section class="sheet stack unfinished">
    <h2 id="question" tabindex="-1">"A few answers are missing"</h2>
    <p class="muted">"Advice on half of the story could be wrong, so it waits for these."</p>
    <ul class="list">
      for at, problem in problems key at {
        <li>
          <div>{problem.message}</div>
          <button
            class="small"
            on.click={navigation.go_to(problem.step, shows_problems: true, style: problem.style)}
          >
            "Open {problem.step.label}"
          </button>
        </li>
      }
    </ul>
  </section>
}
