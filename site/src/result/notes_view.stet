// The draft of the release notes, to copy or download.
import browser
import icons { Icon }
import widgets/toasts
import ../advice/release { Release }
import ../advice/verdict { Advice }
import ../examples/example { Example, has_removed_char }
import ../family/judging { FamilyVerdict }
import ../notes/family_notes { write_family_notes }
import ../notes/names { is_reused, suggestion }
import ../notes/notes { passages, write_notes }
import ../state
import ./choice_view { ChosenExample }

pub view NotesView(advice: Advice) {
  live has_file = state.old_file is not none
  live draft = write_notes(
    state.interview, state.assessment.release, state.assessment.survey, advice, @has_file,
  )

  <Draft advice={advice} text={@draft.text}>
    <ChosenExample obstacle={@draft.obstacle}/>
    if @draft.example is some(example) {
      <ExampleHint example={example} release={state.assessment.release} has_file={@has_file}/>
    }
  </Draft>
}

pub view FamilyNotesView(verdict: FamilyVerdict) {
  live draft = write_family_notes(state.interview, verdict)

  <Draft advice={verdict.advice} text={@draft.text}>
    <ChosenExample obstacle={@draft.obstacle}/>
    if @draft.example is some(found) {
      <ExampleHint example={found.example} release={found.release} has_file={true}/>
    }
  </Draft>
}

view Draft(advice: Advice, text: Text, children: view()) {
  // It takes the focus when "Let the page choose" goes.
  <section class="sheet notes" tabindex="-1">
    <div class="stack">
      <h2>"Release notes"</h2>
      <NameField advice={advice}/>
      <div class="row">
        <button class="primary" on.click={copy_notes(text)}>
          <Icon name={icons.clipboard}/>"Copy"
        </button>
        <button on.click={Files.download(File([text], "release-notes.txt"))}>
          <Icon name={icons.download}/>"Download"
        </button>
      </div>
      children()
    </div>
    <pre class="draft">
      for at, passage in passages(text) key at {
        if passage.is_setting {
          <span class="setting" tabindex="0">{passage.text}</span>
        } else {
          {passage.text}
        }
      }
    </pre>
  </section>
}

view ExampleHint(example: Example, release: Release, has_file: Bool) {
  if example.frame == :snug {
    <p class="hint">
      if has_removed_char(release, example.text) {
        "The example has a removed character, and counts only the kerning that the page knows it had."
      } else {
        "The example rests only on the measurements that you gave, so it holds in your real font."
      }
      if not has_file {
        " For one in a whole column, open the old font’s file under Font."
      }
    </p>
  }
}

view NameField(advice: Advice) {
  live suggested = suggestion(state.interview.naming, advice)

  if advice == :new_name {
    <label>
      "New family name"
      <input
        placeholder={@suggested}
        value={state.interview.naming.new_family}
        on.input={state.update_interview(it => it.naming.new_family = copy value)}
      />
    </label>
  } else {
    <label>
      "New version"
      <input
        placeholder={@suggested}
        value={state.interview.naming.new_version}
        on.input={state.update_interview(it => it.naming.new_version = copy value)}
      />
    </label>
  }
  if is_reused(state.interview, advice) {
    <p class="alert warning" role="alert">
      "That’s the same as the old one, so the notes say {@suggested}."
    </p>
  }
}

action copy_notes(text: Text) {
  skip if running

  if await Clipboard.write(text) {
    toasts.show("Copied the release notes.", kind: :success)
  } else {
    toasts.show("This browser wouldn’t copy them. Try Download.", kind: :error)
  }
}
