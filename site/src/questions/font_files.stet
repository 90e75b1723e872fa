// Opens font files. They're read in the browser, and never sent anywhere.
import icons { Icon }
import uploads
import widgets/toasts
import ../opentype/font_file { FontFile, read_font_file }
import ../state

const font_types = ".ttf,.otf"

pub view OldFileButton(label: Str) {
  <uploads.FileButton
    class="small"
    accept={font_types}
    multiple={false}
    on.files={for file in value { open_old(file) }}
  >
    <Icon name={if state.old_file is none { icons.file_up } else { icons.check }}/>{label}
  </uploads.FileButton>
}

action open_old(file: File) {
  queue if running

  state.use_old_file(await read(file) else return)
}

// Tells her why, if it returns none.
fn read(file: File) -> FontFile? {
  bytes = await Files.read_bytes(file) else return refuse(file, "The browser couldn’t open it.")
  read_font_file(bytes) catch error { refuse(file, error.reason) }
}

fn refuse(file: File, reason: Str) -> FontFile? {
  toasts.show("{Files.name(file)} can’t be used. {reason}", kind: :error, duration: 10s)
  none
}
