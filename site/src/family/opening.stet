// Answers the interview for a family, from its old files and its new ones.
import ../comparison/comparing { compare_files }
import ../interview/answers { Answers }
import ../interview/interview { Interview, Naming }
import ../opentype/font_file { FontFile }
import ../opentype/font_names { is_same_name }
import ./choosing { PickedFile }
import ./roster { Roster, Side, answers_key, family_name, highest_version, is_later }

// The same files again leave even a name that she typed.
pub fn open_old_side(edit interview: Interview, opened: Side) {
  if interview.roster?.opened == opened { return }

  interview.roster = Roster { ..(interview.roster else Roster { opened }), opened }
  interview.naming.family = family_name(opened)
  interview.naming.version = highest_version(opened)
}

// She has opened one old file, for one new one. The family's comparison is put aside, in case that
// was a slip, and holds up the advice as any comparison with another old file does.
pub fn leave_family(edit interview: Interview) {
  roster = interview.roster else return
  interview.roster = if roster.after.is_empty() { none } else { Roster { ..roster, opened: Map() } }
}

fn naming_of(opened: Side) -> Naming {
  Naming { family: family_name(opened), version: highest_version(opened) }
}

// A comparison of this family would replace more than what its old files filled in.
pub fn has_own_answers(interview: Interview, opened: Side) -> Bool {
  interview.naming != naming_of(opened)
    or interview.example_choice is not none
    or not interview.font.are_untouched()
    or (interview.roster is some(roster) and roster != Roster { opened })
}

pub fn compare_sides(earlier: Interview, before: Side, after: Side) -> Interview {
  claim result.roster == Roster { opened: before, before, after }
  claim result.example_choice is none

  var interview = earlier.cleared()
  interview.naming = naming_of(before)
  interview.roster = Roster { opened: before, before, after }
  if is_later(highest_version(after), interview.naming.version) {
    interview.naming.new_version = highest_version(after)
  }

  renamed = after.values()
    .map(label => label.family)
    .filter(name => not name.is_blank() and not is_same_name(name, interview.naming.family))
  if renamed.min() is some(name) and renamed.all(other => is_same_name(other, name)) {
    interview.naming.new_family = name
  }

  interview
}

// Each matched style's answers, under its `answers_key`. The files are under their `file_key`s.
pub fn compare_styles(
  interview: Interview,
  old_files: Map<Text, FontFile>,
  new_files: Map<Text, FontFile>,
) -> Map<Text, Answers> {
  var found = Map<Text, Answers>()
  roster = interview.roster else return found
  for style, before in roster.before {
    after = roster.after.get(style) else continue
    (old_file, new_file) = (old_files[before.file_key()], new_files[after.file_key()])
    found[answers_key(before, after)] =
      compare_files(old_file, new_file, genre: interview.font.basics.genre)
  }

  found
}

// `side` is what `files` were accepted as.
pub fn by_file_key(files: [PickedFile], side: Side) -> Map<Text, FontFile> {
  var found = Map<Text, FontFile>()
  for at, label in side.values() { found[label.file_key()] = files[at].font_file }
  found
}
