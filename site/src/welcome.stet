// The top of the first screen, which shows the worry that the page is for.
import widgets/dialog
import ./advice/release { Release }
import ./interview/interview { Interview }
import ./interview/worked_cases { worked_cases }
import ./navigation
import ./proofing/galley { Galley }
import ./proofing/galley_view { GalleyView }
import ./setting/paragraph { Paragraph }
import ./setting/stand_ins { stand_in }
import ./state

const motto =
  "Redraw one letter, and somewhere a book that was finished last week needs one more line."

const column = 33

pub view Welcome() {
  live release = Release(stand_in(:serif, 1000), [:width('e', 444, 464)])

  <div class="welcome">
    <div>
      <h1>"Update, or " <em>"new font name?"</em></h1>
      <p>
        "You’ve redrawn some letters, and your customers have finished layouts. Answer a few "
        "questions to see whether their lines will move, how to ship, and what to tell them."
      </p>
      <div class="row cases">
        <span class="hint">"Or see a worked case:"</span>
        for case in worked_cases {
          <button class="small" on.click={show_case(case.interview)}>{case.title}</button>
        }
      </div>
    </div>
    <div class="sheet stack">
      <GalleyView
        galley={Galley(@release, :before, Paragraph(motto), column)}
        title="With an e of 444 units"
        genre={:serif}
        is_cropped={true}
      />
      <GalleyView
        galley={Galley(@release, :after, Paragraph(motto), column)}
        title="With an e of 464"
        genre={:serif}
        is_cropped={true}
      />
    </div>
  </div>
}

action show_case(interview: Interview) {
  skip if running

  has_own_work = state.interview != Interview {}
    and not worked_cases.any(case => case.interview == state.interview)
  if has_own_work
      and not await dialog.confirm(
        "Replace your answers with this case?",
        accept: "Replace them",
        is_destructive: true,
      ) {
    return
  }

  state.start_with(interview)
  navigation.go_to(:verdict)
}
