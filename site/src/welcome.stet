// The top of the first screen, which shows the worry that the page is for.
import ./advice/release { Release }
import ./proofing/galley { Galley }
import ./proofing/galley_view { GalleyView }
import ./setting/paragraph { Paragraph }
import ./setting/stand_ins { stand_in }

const motto =
  "Redraw one letter, and somewhere a book that was finished last week needs one more line."

const column = 33

pub view Welcome() {
  live release = Release(stand_in(:serif, 1000), [:width('e', 444, 464)])

  <div class="welcome">
    <div>
      <h1>"Update, or " <em>"new font name?"</em></h1>
      <p>
        "You’ve redrawn some letters, and your customers have finished layouts. Answer a few "
        "questions to see whether their lines will move, how to ship, and what to tell them."
      </p>
    </div>
    <div class="sheet stack">
      <GalleyView
        galley={Galley(@release, :before, Paragraph(motto), column)}
        title="With an e of 444 units"
        style={:serif}
        is_cropped={true}
      />
      <GalleyView
        galley={Galley(@release, :after, Paragraph(motto), column)}
        title="With an e of 464"
        style={:serif}
        is_cropped={true}
      />
    </div>
  </div>
}
