// The advice and its reasons, or else what she still has to answer.
import ../advice/survey { Survey }
import ../advice/verdict { Advice, Delivery, Verdict }
import ../family/family { Family }
import ../family/judging { FamilyVerdict, JudgedStyle }
import ../interview/answers { Answers }
import ../interview/reading { Problem }
import ../interview/steps { steps }
import ../navigation
import ./family_wording
import ./wording

pub view AdviceView(verdict: Verdict, survey: Survey, answers: Answers, delivery: Delivery) {
  <section class="sheet advice is-{verdict.advice.name}">
    <Scale advice={verdict.advice}/>
    <div>
      <Headline advice={verdict.advice}/>
      <dl class="figures">
        <div><dt>"sample layouts"</dt><dd>"{survey.layouts()}"</dd></div>
        <div><dt>"break differently"</dt><dd>"{survey.moved()}"</dd></div>
        <div><dt>"gain or lose a line"</dt><dd>"{survey.resized()}"</dd></div>
      </dl>
    </div>
    <ul class="findings" aria-label="Reasons">
      <Findings verdict={verdict} survey={survey} answers={answers} delivery={delivery}/>
      for caveat in wording.caveats(answers, verdict.advice) { <li class="caveat">{caveat}</li> }
    </ul>
  </section>
}

pub view FamilyAdviceView(verdict: FamilyVerdict, family: Family) {
  <section class="sheet advice is-{verdict.advice.name}">
    <Scale advice={verdict.advice}/>
    <div><Headline advice={verdict.advice}/></div>
    <ul class="findings" aria-label="Reasons">
      for at, reason in family_wording.reasons(verdict, family.customers.delivery) key at {
        <li class.grave={at == 0}>{reason}</li>
      }
      for caveat in family_wording.caveats(verdict, family.roster) {
        <li class="caveat">{caveat}</li>
      }
    </ul>
  </section>
}

pub view StyleReasons(style: JudgedStyle, delivery: Delivery) {
  compared = style.compared else return

  <section class="sheet stack style-reasons is-{style.advice.name}">
    <h2 id="style-reasons" tabindex="-1">"{style.label.style}: {family_wording.label(style)}"</h2>
    <ul class="findings" aria-label="Reasons for {style.label.style}">
      if compared.assessment.verdict is some(verdict) {
        <Findings
          verdict={verdict}
          survey={compared.assessment.survey}
          answers={compared.answers}
          delivery={delivery}
        />
      } else {
        <li>"Nothing is ticked for this style."</li>
      }
    </ul>
  </section>
}

view Scale(advice: Advice) {
  <ol class="scale">
    for mark in Advice.all {
      <li aria-current={mark == advice}>{wording.label(mark)}</li>
    }
  </ol>
}

view Headline(advice: Advice) {
  <h1 id="question" tabindex="-1">{wording.headline(advice)}</h1>
  <p class="summary">{wording.summary(advice)}</p>
}

view Findings(verdict: Verdict, survey: Survey, answers: Answers, delivery: Delivery) {
  for at, finding in verdict.findings key at {
    <li class.grave={finding.needs_new_name(delivery)}>{wording.explain(finding, delivery)}</li>
  }
  if verdict.advice == :quiet_fix {
    <li>"No width, pair spacing or line height changed."</li>
    <li>"No character was removed."</li>
  } else if survey.layouts() == 0 {
    <li>
      "No sample could be set, so reflow wasn’t measured."
      if steps(answers).has(:customers) { " Add your own text under Customers." }
    </li>
  } else if survey.moved() == 0 {
    <li>"The samples keep their line breaks, but that’s no promise for other documents."</li>
  }
}

pub view Unfinished(problems: List<Problem>) {
  <section class="sheet stack unfinished">
    <h2 id="question" tabindex="-1">"A few answers are missing"</h2>
    <p class="muted">"Advice on half of the story could be wrong, so it waits for these."</p>
    <ul class="list">
      for at, problem in problems key at {
        <li>
          <div>{problem.message}</div>
          <button class="small" on.click={navigation.go_to(problem.step, problem)}>
            "Open {problem.step.label}"
          </button>
        </li>
      }
    </ul>
  </section>
}
