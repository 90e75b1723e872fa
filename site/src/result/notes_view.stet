// The draft of the release notes, to copy or download.
import browser
import icons { Icon }
import widgets/toasts
import ../advice/verdict { Advice }
import ../notes/names { is_reused, suggestion }
import ../notes/notes { write_notes }
import ../state

pub view NotesView(advice: Advice) {
  live has_file = state.old_file is not none
  live draft =
    write_notes(state.answers, state.assessment.release, state.assessment.survey, advice, @has_file)

  <section class="sheet notes">
    <div class="stack">
      <h2>"Release notes"</h2>
      <NameField advice={advice}/>
      <div class="row">
        <button class="primary" on.click={copy_notes(@draft.text)}>
          <Icon name={icons.clipboard}/>"Copy"
        </button>
        <button on.click={Files.download(File([@draft.text], "release-notes.txt"))}>
          <Icon name={icons.download}/>"Download"
        </button>
      </div>
      if @draft.example is some(example) and example.frame == :snug {
        <p class="hint">
          if example.has_removed_char(state.assessment.release) {
            "The example has a removed character, and counts only the kerning that the page knows it had."
          } else {
            "The example rests only on the measurements that you gave, so it holds in your real font."
          }
          if not @has_file {
            " For one in a whole column, open the old font’s file under Font."
          }
        </p>
      }
    </div>
    <pre class="draft">{@draft.text}</pre>
  </section>
}

view NameField(advice: Advice) {
  live suggested = suggestion(state.answers, advice)

  if advice == :new_name {
    <label>
      "New family name"
      <input
        placeholder={@suggested}
        value={state.answers.new_family}
        on.input={state.update(it => it.new_family = copy value)}
      />
    </label>
  } else {
    <label>
      "New version"
      <input
        placeholder={@suggested}
        value={state.answers.new_version}
        on.input={state.update(it => it.new_version = copy value)}
      />
    </label>
  }
  if is_reused(state.answers, advice) {
    <p class="alert warning" role="alert">
      "That’s the same as the old one, so the notes say {@suggested}."
    </p>
  }
}

action copy_notes(text: Text) {
  skip if running

  if await Clipboard.write(text) {
    toasts.show("Copied the release notes.", kind: :success)
  } else {
    toasts.show("This browser wouldn’t copy them. Try Download.", kind: :error)
  }
}
