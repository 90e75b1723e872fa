import icons { Icon }
import site
import widgets/dialog
import ./navigation { StepList }
import ./questions/question { Question }
import ./state
import ./welcome { Welcome }

const config = site.Config { base: "./" }

view Page() {
  <div class="page" id="top">
    <header class="masthead">
      <b class="wordmark">"Update or New Font Name"</b>
      <StepList/>
      <button class="ghost small" on.click={start_over()}>
        <Icon name={icons.rotate_ccw}/>"Start over"
      </button>
    </header>
    <main class="screen">
      if navigation.step == :changes { <Welcome/> }
      <Question key={navigation.step.name} step={navigation.step}/>
    </main>
    <dialog.ConfirmDialog/>
  </div>
}

action start_over() {
  skip if running

  if await dialog.confirm("Clear all your answers?", accept: "Clear them", is_destructive: true) {
    state.start_over()
    navigation.go_to(:changes)
  }
}
