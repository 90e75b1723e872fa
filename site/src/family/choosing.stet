// Accepts a choice of a family's old files or new ones, or else refuses it whole.
import ../opentype/font_file { FontFile }
import ../opentype/font_names { is_same_name }
import ./roster { Label, Roster, Side, family_name, label_of, style_key }

pub const most_files = 24

pub data PickedFile { file_name: Text, font_file: FontFile }
pub data Refusal { message: Text }

pub fn refusal(file_name: Str, reason: Str) -> Refusal {
  Refusal { message: "{file_name} can’t be used. {reason}" }
}

pub fn check_count(count: Int) fails Refusal {
  if count > most_files {
    fail Refusal { message: "Those {count} files can’t be used. Choose {most_files} at most." }
  }
}

// Each file is there under its own style, and nothing else is.
pub spec fn has_just(side: Side, files: [PickedFile]) -> Bool {
  side.size == files.size
    and (every file in files {
      label_of(file.font_file) is some(label) and side.get(style_key(label.style)) == label
    })
}

// `earlier` is the family that's open, if there is one.
pub fn old_side(files: [PickedFile], earlier: Roster?) -> Side fails Refusal {
  claim if succeeds { has_just(result, files) }

  side = read_side(files)
  labels = side.values()

  // The file at fault is one that the most others disagree with.
  usual = labels.max_by(one => labels.count(other => is_same_name(one.family, other.family)))
    else return side
  for at, label in labels {
    if not is_same_name(label.family, usual.family) {
      reason = "Its family is “{label.family}”, but {usual.style}’s is “{usual.family}”."
      fail refusal(files[at].file_name, reason)
    }
  }

  // The new files are no match for another family's, so they don't keep her from opening those.
  if earlier is some(roster) and is_same_name(usual.family, family_name(roster.before)) {
    check_ems(files, labels, roster.after, "new")
  }

  side
}

pub fn new_side(files: [PickedFile], opened: Side) -> Side fails Refusal {
  claim if succeeds { has_just(result, files) }

  side = read_side(files)
  check_ems(files, side.values(), opened, "old")
  side
}

// The labels are in the files' order.
fn read_side(files: [PickedFile]) -> Side fails Refusal {
  claim if succeeds { has_just(result, files) }

  var side = Side()
  for file in files {
    label = label_of(file.font_file) else fail refusal(file.file_name, "It has no style name.")
    style = style_key(label.style)
    if side.has(style) {
      twin = files[side.keys().find(style) else panic("it has that key")]
      fail refusal(file.file_name, "It’s {label.style}, and so is {twin.file_name}.")
    }

    side[style] = label
  }

  side
}

fn check_ems(files: [PickedFile], labels: [Label], others: Side, their_age: Str) fails Refusal {
  for at, label in labels {
    other = others.get(style_key(label.style)) else continue
    if other.em != label.em {
      reason =
        "It has {label.em} units to the em, but the {their_age} {other.style} has {other.em}."
      fail refusal(files[at].file_name, reason)
    }
  }
}
