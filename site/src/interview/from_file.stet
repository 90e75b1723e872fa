// Fills in the answers that the old file can give.
import ../opentype/font_file { FontFile }
import ./answers { Answers }
import ./typed_heights { Height, TypedHeights, write_heights }

// She typed it, or a comparison filled it in.
spec fn owns_height(answers: Answers, height: Height) -> Bool {
  answers.compared_file is not none
    or answers.old_heights.field(height) != answers.prefilled.old_heights.field(height)
}

spec fn owns_missing_width(answers: Answers) -> Bool {
  answers.compared_file is not none or answers.missing_width != answers.prefilled.missing_width
}

pub fn describe_font(edit answers: Answers, file: FontFile) {
  // It names the font, and touches nothing else but the two answers that it can fill in.
  claim identical(answers, Answers {
    ..old answers,
    opened_file: answers.opened_file,
    family: file.names.family,
    version: file.version,
    em: answers.em,
    old_heights: answers.old_heights,
    missing_width: answers.missing_width,
    prefilled: answers.prefilled,
  })

  // It never fills in one of her own. Nor can the next file, since that's still her own afterward.
  spec was = old answers
  claim every height: Height {
    if owns_height(was, height) {
      answers.old_heights.field(height) == was.old_heights.field(height)
        and owns_height(answers, height)
    }
  }

  claim if owns_missing_width(was) {
    answers.missing_width == was.missing_width and owns_missing_width(answers)
  }

  // It does fill in the others, unless she began on the heights before she opened a file.
  claim every height: Height {
    if not owns_height(was, height) and not has_typed_heights_first(was) {
      answers.old_heights.field(height) == write_heights(file.font.heights).field(height)
    }
  }

  claim owns_missing_width(was) or answers.missing_width == "{file.font.missing_width}"

  answers.opened_file = file.fingerprint()
  answers.family = file.names.family
  answers.version = file.version
  answers.em = "{file.font.em}"
  if answers.compared_file is not none { return }

  refill(
    edit answers.missing_width,
    edit answers.prefilled.missing_width,
    "{file.font.missing_width}",
  )
  if has_typed_heights_first(answers) { return }

  fresh = write_heights(file.font.heights)
  edit typed = answers.old_heights
  edit prefilled = answers.prefilled.old_heights
  refill(edit typed.ascender, edit prefilled.ascender, fresh.ascender)
  refill(edit typed.descender, edit prefilled.descender, fresh.descender)
  refill(edit typed.line_gap, edit prefilled.line_gap, fresh.line_gap)
}

// No file has filled any in, so the three are hers as a set.
fn has_typed_heights_first(answers: Answers) -> Bool {
  answers.prefilled.old_heights == TypedHeights {} and answers.old_heights != TypedHeights {}
}

// If the answer is hers, both are left, so that it can't come to match what some file has.
fn refill(edit answer: Text, edit prefilled: Text, fresh: Str) {
  if answer != prefilled { return }

  answer = fresh
  prefilled = fresh
}

pub fn type_old_height(edit answers: Answers, height: Height, text: Str) {
  claim answers.old_heights.field(height) == text and (text == "" or owns_height(answers, height))
  claim every other: Height {
    other == height or owns_height(answers, other) == owns_height(old answers, other)
  }

  type_over(
    edit answers.old_heights.field(height),
    edit answers.prefilled.old_heights.field(height),
    text,
  )
}

pub fn type_missing_width(edit answers: Answers, text: Str) {
  claim answers.missing_width == text and (text == "" or owns_missing_width(answers))

  type_over(edit answers.missing_width, edit answers.prefilled.missing_width, text)
}

// What she types is hers, even if the file had filled in the same.
fn type_over(edit answer: Text, edit prefilled: Text, text: Str) {
  answer = text
  if prefilled == text { prefilled = "" }
}

// All that there is to say before a comparison. What the files can't tell, such as who the
// customers are, is kept from the `earlier` answers.
pub fn blank_answers(earlier: Answers, old_file: FontFile) -> Answers {
  var answers = Answers {
    genre: earlier.genre,
    own_text: earlier.own_text,
    delivery: earlier.delivery,
    example_choice: none,
  }

  describe_font(edit answers, old_file)
  answers
}
