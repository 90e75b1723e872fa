// The interview so far. It's kept in the browser, so a reload loses nothing.
import storage
import ./interview/answers { Answers }
import ./interview/assessment { assess }
import ./interview/from_file { describe_font, last_opened }
import ./opentype/font_file { FontFile }

const file_key = "old-file"

live saved = storage.slot("answers", Answers {})
live saved_file = storage.slot<FontFile?>(file_key, none)
live opened_file = @answers.opened_file

pub live answers = @saved.value
pub live old_file = last_opened(@opened_file, @saved_file.value)
pub live assessment = assess(@answers, @old_file?.font)

// A file that she chose to forget leaves a saved none, and one that couldn't be saved doesn't.
pub live has_lost_file =
  @opened_file is not none and @old_file is none and @saved_file.found is not some(none)

pub fn update(change: pure fn(edit Answers)) { @saved.change(change) }

pub fn start_with(fresh: Answers) {
  @saved.set(fresh)
  forget_old_file()
}

pub fn use_old_file(file: FontFile) {
  erase_saved_file()
  update(it => describe_font(edit it, file))
  @saved_file.set(copy file)
}

pub fn forget_old_file() {
  erase_saved_file()
  @saved_file.set(none)
}

// This works even if the storage is full, so a save that fails can't leave the earlier file there.
fn erase_saved_file() { _ = Storage.set(:local, file_key, none) }
