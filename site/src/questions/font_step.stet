// Asks about the font that customers have, and for the words that the release notes need.
import ../setting/stand_ins { Genre }
import ../state
import ./font_files { OldFileButton }

pub view FontStep() {
  live answers = state.answers

  <div class="fields">
    <label>
      "Family name"
      <input
        placeholder="Untitled"
        value={state.interview.naming.family}
        on.input={state.update_interview(it => it.naming.family = copy value)}
      />
    </label>
    <label>
      "Released version"
      <input
        disabled={state.roster is not none}
        value={state.style_version else state.interview.naming.version}
        on.input={state.update_interview(it => it.naming.version = copy value)}
      />
    </label>
  </div>
  if state.roster is none or state.style is not none { <MeasurementFields/> }
  if @answers.topics.has(:shapes) {
    <label>
      "What did you redraw?"
      <input
        placeholder="The a, the g and the tail of the Q"
        value={@answers.redrawn}
        on.input={state.update_answers(it => it.redrawn = copy value)}
      />
    </label>
  }
  if @answers.topics.has(:additions) {
    <label>
      "What did you add?"
      <input
        placeholder="Ŵ ŵ Ŷ ŷ"
        value={@answers.added}
        on.input={state.update_answers(it => it.added = copy value)}
      />
    </label>
  }
  if @answers.topics.has(:other) {
    <label>
      "What else changed?"
      <input
        placeholder="A wider fi ligature"
        value={@answers.other}
        on.input={state.update_answers(it => it.other = copy value)}
      />
    </label>
  }
}

view MeasurementFields() {
  <div class="fields">
    <label>
      "Units per em"
      <input
        inputmode="numeric"
        disabled={state.old_file is not none or state.roster is not none}
        value={state.answers.basics.em}
        on.input={state.update_answers(it => it.basics.em = copy value)}
      />
    </label>
    <label>
      "Closest style"
      <select
        value={state.answers.basics.genre}
        on.change={state.update_answers(it => it.basics.genre = value)}
      >
        for genre in Genre.all { <option value={genre.name}>{genre.label}</option> }
      </select>
    </label>
  </div>
  <div class="file-box">
    if state.old_file is some(file) {
      <p class="hint">
        "Using {file.font.widths.size.with_noun("width", "widths")} and "
        "{file.font.kerning.size.with_noun("pair", "pairs")} from {file.names.family} {file.version}."
      </p>
      if state.roster is none {
        <button type="button" class="small" on.click={state.forget_old_file()}>
          "Forget this file"
        </button>
      }
    } else if state.roster is not none {
      <p class="hint">"Typical widths stand in until you open this family’s old files again."</p>
    } else {
      <p class="hint">
        "Typical widths for that style stand in for any that you don’t give. To use your own, open "
        "the released .ttf or .otf, which stays in this browser."
      </p>
      <OldFileButton label="Open the old file"/>
    }
  </div>
}
