// Answers the interview for a family, from its old files and its new ones.
import ../interview/answers { Answers }
import ../interview/basics { Basics }
import ../opentype/font_file { FontFile }
import ../opentype/font_names { is_same_name }
import ./choosing { PickedFile }
import ./roster { Roster, Side, answers_key, family_name, highest_version, is_later }
import ../comparison/files as comparing { compare_files }

// The same files again leave even a name that she typed.
pub fn open_old_side(edit shared: Answers, opened: Side) {
  if shared.roster?.opened == opened { return }

  shared.roster = Roster { ..(shared.roster else Roster { opened }), opened }
  shared.family = family_name(opened)
  shared.version = highest_version(opened)
}

// She has opened one old file, for one new one. The family's comparison is put aside, in case that
// was a slip, and holds up the advice as any comparison with another old file does.
pub fn leave_family(edit shared: Answers) {
  roster = shared.roster else return
  shared.roster = if roster.after.is_empty() { none } else { Roster { ..roster, opened: Map() } }
}

// What the files can't tell, such as who the customers are, is kept from the `earlier` answers.
fn blank_shared(earlier: Answers, opened: Side) -> Answers {
  Answers {
    family: family_name(opened),
    version: highest_version(opened),
    basics: Basics { genre: earlier.basics.genre },
    own_text: earlier.own_text,
    delivery: earlier.delivery,
    example_choice: none,
    roster: Roster { opened },
  }
}

// A comparison would replace more than what an old file filled in.
pub fn has_own_answers(shared: Answers, opened: Side) -> Bool {
  shared.basics.has_her_measurements()
    or shared != Answers {
      ..blank_shared(shared, opened),
      roster: shared.roster.map(_ => Roster { opened }),
      basics: shared.basics,
    }
}

pub fn compare_sides(earlier: Answers, before: Side, after: Side) -> Answers {
  claim result.roster == Roster { opened: before, before, after }
  claim result.example_choice is none

  var shared = blank_shared(earlier, before)
  shared.roster = Roster { opened: before, before, after }
  if is_later(highest_version(after), shared.version) {
    shared.new_version = highest_version(after)
  }

  renamed = after.values()
    .map(label => label.family)
    .filter(name => not name.is_blank() and not is_same_name(name, shared.family))
  if renamed.min() is some(name) and renamed.all(other => is_same_name(other, name)) {
    shared.new_family = name
  }

  shared
}

// Each matched style's answers, under its `answers_key`. The files are under their `file_key`s.
pub fn compare_styles(
  shared: Answers,
  old_files: Map<Text, FontFile>,
  new_files: Map<Text, FontFile>,
) -> Map<Text, Answers> {
  var found = Map<Text, Answers>()
  roster = shared.roster else return found
  for style, before in roster.before {
    after = roster.after.get(style) else continue
    (old_file, new_file) = (old_files[before.file_key()], new_files[after.file_key()])
    found[answers_key(before, after)] =
      compare_files(Answers { basics: Basics { genre: shared.basics.genre } }, old_file, new_file)
  }

  found
}

// `side` is what `files` were accepted as.
pub fn by_file_key(files: [PickedFile], side: Side) -> Map<Text, FontFile> {
  var found = Map<Text, FontFile>()
  for at, label in side.values() { found[label.file_key()] = files[at].font_file }
  found
}
