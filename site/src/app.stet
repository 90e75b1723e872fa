import icons { Icon }
import site
import widgets/dialog
import ./navigation { StepList }
import ./proofing/proof_sheet { ProofSheet }
import ./questions/question { Question }
import ./state
import ./welcome { Welcome }

const config = site.Config { base: "./" }

view Page() {
  <div class="page" id="top">
    <header class="masthead">
      <b class="wordmark">"Update or New Font Name"</b>
      <StepList/>
      <button class="ghost small" on.click={start_over()}>
        <Icon name={icons.rotate_ccw}/>"Start over"
      </button>
    </header>
    <main class="screen">
      match navigation.step {
        :changes => {
          <Welcome/>
          <Question step={:changes}/>
        }
        else => <div class="beside">
          <Question key={navigation.step.name} step={navigation.step}/>
          <Proof/>
        </div>
      }
    </main>
    <dialog.ConfirmDialog/>
  </div>
}

view Proof() {
  <ProofSheet
    release={state.assessment.release}
    survey={state.assessment.survey}
    style={state.answers.style}
    footnote="Stand-ins fill in the widths that you haven’t given, so your own font’s lines will break in other places."
  />
}

action start_over() {
  skip if running

  if await dialog.confirm("Clear all your answers?", accept: "Clear them", is_destructive: true) {
    state.start_over()
    navigation.go_to(:changes)
  }
}
