// What happens once she has chosen new files, for one font or for a family.
import widgets/dialog
import widgets/toasts
import ../family/choosing { PickedFile, Refusal, new_side, refusal }
import ../family/opening { by_file_key, has_own_answers }
import ../family/roster { Side, label_of, style_key }
import ../navigation
import ../older_saves { must_be_reopened }
import ../opentype/font_file { FontFile }
import ../state

const open_again = "Open the old file again first. The page now reads more of it than it saved."

// Old and new files that have been accepted for a comparison.
type Pairing = one_font(before: FontFile, after: FontFile) | family(before: Side, after: Side)

table stale_message(is_family: Bool) -> Str {
  false => "The old file was changed in another tab. Open the new file again."
  true  => "The old files were changed in another tab. Open the new files again."
}

table outcome_message(is_family: Bool, has_differences: Bool) -> Str {
  false | false => "No difference was found between the two files."
  false | true  => "The differences are ticked and filled in. Continue to check them."
  true  | false => "No difference was found in any style that has both files."
  true  | true  => "Each style’s differences are ticked and filled in. Continue to check them."
}

pub fn compare(old_files: [FontFile], files: [PickedFile]) fails Refusal {
  is_family = old_files.size > 1 or files.size > 1
  if old_files.any(file => must_be_reopened(file.extent, is_family)) {
    fail Refusal { message: open_again }
  }

  pairing = if is_family { pair_family(files) } else { pair_two(old_files[0], files[0].font_file) }
  if replaces_answers(pairing) and not await may_replace() { return }

  // Another tab may have opened other old files while she was being asked.
  if not is_still_open(pairing) { fail Refusal { message: stale_message(is_family) } }

  has_differences = match pairing {
    :one_font(before, after) => use_one_font(before, after)
    :family(before, after) => await use_family(before, after, old_files, files)
  }

  toasts.show(outcome_message(is_family, has_differences))
}

fn pair_two(before: FontFile, after: FontFile) -> Pairing fails Refusal {
  if after.font.em != before.font.em {
    fail Refusal {
      message: "The new file has {after.font.em} units to the em, but the old has {before.font.em}.",
    }
  }

  :one_font(before, after)
}

fn pair_family(files: [PickedFile]) -> Pairing fails Refusal {
  before = opened_side()
  :family(before, new_side(files, before))
}

// An old file that she opened alone becomes a family's when she opens several new ones.
fn opened_side() -> Side fails Refusal {
  if state.roster is some(roster) { return roster.opened }

  file = state.old_file else panic("an old file is open")
  label = label_of(file)
    else fail refusal("The old file, {file.names.family} {file.version},", "It has no style name.")
  Map.of_pairs([(style_key(label.style), label)])
}

fn replaces_answers(pairing: Pairing) -> Bool {
  match pairing {
    :one_font(before, _) => state.interview.has_more_than(before)
    :family(before, _) => has_own_answers(state.interview, before)
  }
}

fn may_replace() -> Bool {
  question = "Replace your answers with what the files show?"
  await dialog.confirm(question, accept: "Replace them", is_destructive: true)
}

fn is_still_open(pairing: Pairing) -> Bool fails Refusal {
  match pairing {
    :one_font(before, _) =>
      state.old_files() is [only] and only.fingerprint() == before.fingerprint()
    :family(before, _) => state.has_old_files and opened_side() == before
  }
}

// Says whether any difference was found.
fn use_one_font(before: FontFile, after: FontFile) -> Bool {
  state.use_comparison(before, after)
  not state.answers.topics.is_empty()
}

// The same, and it shows the first style that has one.
fn use_family(before: Side, after: Side, old_files: [FontFile], files: [PickedFile]) -> Bool {
  if state.roster is none {
    await state.use_old_side(
      before,
      Map.of(before.values(), label => (label.file_key(), old_files[0])),
    )
  }

  await state.use_new_side(before, after, by_file_key(files, after))
  changed =
    state.styles.first_where(style => state.family?.is_changed(style) == true) else return false
  navigation.show_style(changed)
  true
}
