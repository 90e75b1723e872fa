// The interview so far. It's kept in the browser, so a reload loses nothing.
import storage
import ./interview/answers { Answers }
import ./interview/assessment { assess }
import ./interview/from_file { describe_font }
import ./opentype/font_file { FontFile }

live saved = storage.slot("answers", Answers {})
live saved_file = storage.slot<FontFile?>("old-file", none)

pub live answers = @saved.value
pub live old_file = @saved_file.value
pub live assessment = assess(@answers, @old_file?.font)

pub fn update(change: pure fn(edit Answers)) { @saved.change(change) }

pub fn start_with(fresh: Answers) {
  @saved.set(fresh)
  forget_old_file()
}

pub fn use_old_file(file: FontFile) {
  @saved_file.set(copy file)
  update(it => describe_font(edit it, file))
}

pub fn forget_old_file() { @saved_file.set(none) }
