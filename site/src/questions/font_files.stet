// Opens font files. They're read in the browser, and never sent anywhere.
import icons { Icon }
import uploads
import widgets/dialog
import widgets/toasts
import ../family/choosing { PickedFile, Refusal, check_count, new_side, old_side, refusal }
import ../family/family { lost_message }
import ../family/opening { by_file_key, has_own_answers }
import ../family/roster { Side, label_of, style_key }
import ../navigation
import ../older_saves { must_be_reopened }
import ../opentype/font_file { FontFile, read_font_file }
import ../state

const font_types = ".ttf,.otf"
const open_again = "Open the old file again first. The page now reads more of it than it saved."

// The new fonts, from when they're read until they've been compared.
var new_files: List<PickedFile> = []

live has_old_files = not state.old_files().is_empty()

view FontsButton(children: view(), is_disabled: Bool = false, on.files: List<File>) {
  <uploads.DropZone class="font-drop" on.files={if not is_disabled { on.files(value) }}>
    <uploads.FileButton
      class="small"
      accept={font_types}
      disabled={is_disabled}
      on.files={on.files(value)}
    >
      children()
    </uploads.FileButton>
  </uploads.DropZone>
}

pub view OldFileButton(label: Str) {
  <FontsButton on.files={open_old(value)}>
    <Icon name={if @has_old_files { icons.check } else { icons.file_up }}/>{label}
  </FontsButton>
}

pub view LostFiles() {
  if state.has_lost_file {
    <div class="alert warning row" role="alert">
      <span>"The browser didn’t keep the old file that you opened last. Open it again."</span>
      <OldFileButton label="Open it again"/>
      <button type="button" class="ghost small" on.click={state.forget_old_file()}>
        "Go on without it"
      </button>
    </div>
  } else if state.family is some(family) and not family.lost().is_empty() and not state.is_erasing {
    <div class="alert warning row" role="alert">
      <span>{lost_message(family.roster.opened, family.lost())}</span>
      <OldFileButton label="Open them again"/>
    </div>
  }
}

pub view CompareFiles() {
  <div class="file-box">
    <p class="hint">"Or answer from .ttf or .otf files, for one style or a whole family:"</p>
    <div class="row">
      <OldFileButton label="Old file"/>
      <FontsButton is_disabled={not @has_old_files} on.files={open_new(value)}>
        <Icon name={icons.file_up}/>"New file"
      </FontsButton>
    </div>
  </div>
}

action open_old(files: List<File>) {
  queue if running

  await use_old(await read_all(files)) catch refused { complain(refused.message) }
}

fn use_old(files: [PickedFile]) fails Refusal {
  if files.is_empty() { return }

  earlier = copy state.interview.roster
  if files is [only] and (earlier?.after.size else 0) <= 1 {
    return state.use_old_file(only.font_file)
  }

  opened = old_side(files, earlier)
  await state.use_old_side(opened, by_file_key(files, opened))
}

action open_new(files: List<File>) {
  queue if running

  @new_files = await read_all(files) catch refused { return complain(refused.message) }
}

// The action can't ask the question itself. A FileButton replaces its field after each choice, and
// `confirm` declines when the field that it was called from has gone.
task compare_new_files {
  run while not @new_files.is_empty()

  (old_files, files) = (state.old_files(), copy @new_files)
  if old_files is [before] and files is [after] {
    await compare_two(before, after.font_file)
  } else if not old_files.is_empty() {
    await compare_family(old_files, files) catch refused { complain(refused.message) }
  }

  @new_files = []
}

fn compare_two(before: FontFile, after: FontFile) {
  if must_be_reopened(before.extent, false) { return complain(open_again) }

  if after.font.em != before.font.em {
    return complain(
      "The new file has {after.font.em} units to the em, but the old has {before.font.em}."
    )
  }

  if state.interview.has_own_answers(before) and not await may_replace() { return }

  if not (state.old_files() is [only] and only.fingerprint() == before.fingerprint()) {
    return complain("The old file was changed in another tab. Open the new file again.")
  }

  state.use_comparison(before, after)
  toasts.show(
    if state.answers.topics.is_empty() {
      "No difference was found between the two files."
    } else {
      "The differences are ticked and filled in. Continue to check them."
    }
  )
}

fn compare_family(old_files: [FontFile], files: [PickedFile]) fails Refusal {
  if old_files.any(file => must_be_reopened(file.extent, true)) { return complain(open_again) }

  before = opened_side()
  after = new_side(files, before)
  if has_own_answers(state.interview, before) and not await may_replace() { return }

  if not @has_old_files or opened_side() != before {
    return complain("The old files were changed in another tab. Open the new files again.")
  }

  if state.roster is none {
    await state.use_old_side(
      before,
      Map.of(before.values(), label => (label.file_key(), old_files[0])),
    )
  }

  await state.use_new_side(before, after, by_file_key(files, after))
  changed = state.styles.first_where(style => state.family?.is_changed(style) == true)
  if changed is some(style) { navigation.show_style(style) }
  toasts.show(
    if changed is none {
      "No difference was found in any style that has both files."
    } else {
      "Each style’s differences are ticked and filled in. Continue to check them."
    }
  )
}

// An old file that she opened alone becomes a family's when she opens several new ones.
fn opened_side() -> Side fails Refusal {
  if state.roster is some(roster) { return roster.opened }

  file = state.old_file else panic("an old file is open")
  label = label_of(file)
    else fail refusal("The old file, {file.names.family} {file.version},", "It has no style name.")
  Map.of_pairs([(style_key(label.style), label)])
}

fn may_replace() -> Bool {
  question = "Replace your answers with what the files show?"
  await dialog.confirm(question, accept: "Replace them", is_destructive: true)
}

fn read_all(files: [File]) -> List<PickedFile> fails Refusal {
  check_count(files.size)
  var picked = List<PickedFile>()
  for file in files {
    file_name = Files.name(file)
    bytes =
      await Files.read_bytes(file) else fail refusal(file_name, "The browser couldn’t open it.")
    font_file = read_font_file(bytes) catch error { fail refusal(file_name, error.reason) }
    picked.push(PickedFile { file_name, font_file })
  }

  picked
}

fn complain(message: Str) { toasts.show(message, kind: :error, duration: 10s) }
