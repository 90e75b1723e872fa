// Opens font files. They're read in the browser, and never sent anywhere.
import icons { Icon }
import uploads
import widgets/toasts
import ../family/choosing { PickedFile, Refusal, check_count, old_side, refusal }
import ../family/family { lost_message }
import ../family/opening { by_file_key }
import ../opentype/font_file { read_font_file }
import ../state
import ./new_files { compare }

const font_types = ".ttf,.otf"

// The new fonts, from when they're read until they've been compared.
var waiting: List<PickedFile> = []

view FontsButton(children: view(), is_disabled: Bool = false, on.files: List<File>) {
  <uploads.DropZone class="font-drop" on.files={if not is_disabled { on.files(value) }}>
    <uploads.FileButton
      class="small"
      accept={font_types}
      disabled={is_disabled}
      on.files={on.files(value)}
    >
      children()
    </uploads.FileButton>
  </uploads.DropZone>
}

pub view OldFileButton(label: Str) {
  <FontsButton on.files={open_old(value)}>
    <Icon name={if state.has_old_files { icons.check } else { icons.file_up }}/>{label}
  </FontsButton>
}

pub view LostFiles() {
  if state.has_lost_file {
    <div class="alert warning row" role="alert">
      <span>"The browser didn’t keep the old file that you opened last. Open it again."</span>
      <OldFileButton label="Open it again"/>
      <button type="button" class="ghost small" on.click={state.forget_old_file()}>
        "Go on without it"
      </button>
    </div>
  } else if state.family is some(family) and not family.lost().is_empty() and not state.is_erasing {
    <div class="alert warning row" role="alert">
      <span>{lost_message(family.roster.opened, family.lost())}</span>
      <OldFileButton label="Open them again"/>
    </div>
  }
}

pub view CompareFiles() {
  <div class="file-box">
    <p class="hint">"Or answer from .ttf or .otf files, for one style or a whole family:"</p>
    <div class="row">
      <OldFileButton label="Old file"/>
      <FontsButton is_disabled={not state.has_old_files} on.files={open_new(value)}>
        <Icon name={icons.file_up}/>"New file"
      </FontsButton>
    </div>
  </div>
}

action open_old(files: List<File>) {
  queue if running

  await use_old(await read_all(files)) catch refused { complain(refused.message) }
}

fn use_old(files: [PickedFile]) fails Refusal {
  if files.is_empty() { return }

  earlier = copy state.interview.roster
  if files is [only] and (earlier?.after.size else 0) <= 1 {
    return state.use_old_file(only.font_file)
  }

  opened = old_side(files, earlier)
  await state.use_old_side(opened, by_file_key(files, opened))
}

action open_new(files: List<File>) {
  queue if running

  @waiting = await read_all(files) catch refused { return complain(refused.message) }
}

// The action can't ask the question itself. A FileButton replaces its field after each choice, and
// `confirm` declines when the field that it was called from has gone.
task compare_new_files {
  run while not @waiting.is_empty()

  (old_files, files) = (state.old_files(), copy @waiting)
  if not old_files.is_empty() {
    await compare(old_files, files) catch refused { complain(refused.message) }
  }

  @waiting = []
}

fn read_all(files: [File]) -> List<PickedFile> fails Refusal {
  check_count(files.size)
  var picked = List<PickedFile>()
  for file in files {
    file_name = Files.name(file)
    bytes =
      await Files.read_bytes(file) else fail refusal(file_name, "The browser couldn’t open it.")
    font_file = read_font_file(bytes) catch error { fail refusal(file_name, error.reason) }
    picked.push(PickedFile { file_name, font_file })
  }

  picked
}

fn complain(message: Str) { toasts.show(message, kind: :error, duration: 10s) }
