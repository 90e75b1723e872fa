import icons { Icon }
import site
import widgets/dialog
import widgets/toasts
import ./interview/interview { Interview }
import ./navigation { StepList }
import ./proofing/proof_sheet { ProofSheet }
import ./questions/font_files { LostFiles }
import ./questions/question { Question }
import ./result/advice_view { AdviceView, Unfinished }
import ./result/choice_view { UseInNotes }
import ./result/family_view { FamilyView }
import ./result/notes_view { FamilyNotesView, NotesView }
import ./state
import ./welcome { Welcome }

const config = site.Config { base: "./" }

view Page() {
  <div class="page" id="top">
    <header class="masthead">
      <b class="wordmark">"Update or New Font Name"</b>
      <StepList/>
      <button class="ghost small" on.click={start_over()}>
        <Icon name={icons.rotate_ccw}/>"Start over"
      </button>
    </header>
    <main class="screen">
      if state.is_loading {
        <p class="muted" role="status">"Opening your family…"</p>
      } else {
        <Screen/>
      }
    </main>
    <dialog.ConfirmDialog/>
    <toasts.ToastList/>
  </div>
}

view Screen() {
  <LostFiles/>
  match navigation.step {
    :changes => {
      <Welcome/>
      <Question step={:changes}/>
    }
    :verdict => <Result/>
    else => <div class="beside">
      <Question key={navigation.step.name} step={navigation.step}/>
      if state.roster is none or state.style is not none { <Proof/> }
    </div>
  }
}

view Result() {
  if state.family is some(family) and state.family_assessment is some(assessed) {
    if assessed.verdict is some(verdict) {
      <FamilyView verdict={verdict} family={family}/>
      if state.style is not none { <Proof/> }
      <FamilyNotesView verdict={verdict}/>
    } else {
      <Unfinished problems={assessed.problems}/>
    }
  } else if state.assessment.verdict is some(verdict) {
    <AdviceView
      verdict={verdict}
      survey={state.assessment.survey}
      answers={state.answers}
      delivery={state.customers.delivery}
    />
    <Proof/>
    <NotesView advice={verdict.advice}/>
  } else {
    <Unfinished problems={state.assessment.problems}/>
  }
}

view Proof() {
  <ProofSheet
    key={state.style else ""}
    release={state.assessment.release}
    survey={state.assessment.survey}
    genre={state.answers.basics.genre}
    has_file={state.old_file is not none}
  >
    view footer(sample, column) {
      if navigation.step == :verdict { <UseInNotes sample={sample} column={column}/> }
    }
  </ProofSheet>
}

action start_over() {
  skip if running

  if await dialog.confirm("Clear all your answers?", accept: "Clear them", is_destructive: true) {
    state.start_with(Interview {})
    navigation.go_to(:changes)
  }
}
