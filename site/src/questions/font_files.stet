// Opens font files. They're read in the browser, and never sent anywhere.
import icons { Icon }
import uploads
import widgets/dialog
import widgets/toasts
import ../interview/comparing { compare_files }
import ../interview/from_file { blank_answers }
import ../opentype/font_file { FontFile, read_font_file }
import ../state

const font_types = ".ttf,.otf"

// The new font, from when it's read until it has been compared.
var new_file: FontFile? = none

pub view OldFileButton(label: Str) {
  <uploads.FileButton
    class="small"
    accept={font_types}
    multiple={false}
    on.files={for file in value { open_old(file) }}
  >
    <Icon name={if state.old_file is none { icons.file_up } else { icons.check }}/>{label}
  </uploads.FileButton>
}

pub view LostFile() {
  <div class="alert warning row" role="alert">
    <span>"The browser didn’t keep the old file that you opened last. Open it again."</span>
    <OldFileButton label="Open it again"/>
    <button type="button" class="ghost small" on.click={state.forget_old_file()}>
      "Go on without it"
    </button>
  </div>
}

pub view CompareFiles() {
  <div class="file-box">
    <p class="hint">"Or answer from two .ttf or .otf files:"</p>
    <div class="row">
      <OldFileButton label="Old file"/>
      <uploads.FileButton
        class="small"
        accept={font_types}
        multiple={false}
        disabled={state.old_file is none}
        on.files={for file in value { open_new(file) }}
      >
        <Icon name={icons.file_up}/>"New file"
      </uploads.FileButton>
    </div>
  </div>
}

action open_old(file: File) {
  queue if running

  state.use_old_file(await read(file) else return)
}

action open_new(file: File) {
  queue if running

  @new_file = await read(file) else return
}

// The action can't ask the question itself. A FileButton replaces its field after each choice, and
// `confirm` declines when the field that it was called from has gone.
task compare_new_file {
  run while @new_file is not none

  await compare_with(copy (@new_file else return))
  @new_file = none
}

fn compare_with(after: FontFile) {
  before = copy (state.old_file else return)
  if not before.is_comparable() {
    return complain("Open the old file again first. The page now reads more of it than it saved.")
  }

  if after.font.em != before.font.em {
    return complain(
      "The new file has {after.font.em} units to the em, but the old has {before.font.em}."
    )
  }

  if state.answers != blank_answers(state.answers, before) {
    question = "Replace your answers with what the files show?"
    if not await dialog.confirm(question, accept: "Replace them", is_destructive: true) { return }
  }

  if state.old_file?.fingerprint() != before.fingerprint() {
    return complain("The old file was changed in another tab. Open the new file again.")
  }

  state.update(it => it = compare_files(it, before, after))
  toasts.show(
    if state.answers.topics.is_empty() {
      "No difference was found between the two files."
    } else {
      "The differences are ticked and filled in. Continue to check them."
    }
  )
}

// Tells her why, if it returns none.
fn read(file: File) -> FontFile? {
  bytes = await Files.read_bytes(file) else return refuse(file, "The browser couldn’t open it.")
  read_font_file(bytes) catch error { refuse(file, error.reason) }
}

fn refuse(file: File, reason: Str) -> FontFile? {
  complain("{Files.name(file)} can’t be used. {reason}")
  none
}

fn complain(message: Str) { toasts.show(message, kind: :error, duration: 10s) }
