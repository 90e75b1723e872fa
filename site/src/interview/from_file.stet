// Uses the released font's file to fill in old measurements, and to check those that she types.
import ../advice/release { Change }
import ../opentype/font_file { FontFile }
import ../opentype/kerning { is_kerning_read }
import ../setting/font { Font, Heights }
import ./answers { Answers, Cell, Height, Row, TypedHeights }
import ./fields { Mistake }
import ./spelling { read_char, spell }

// She typed it, or a comparison filled it in.
spec fn owns_height(answers: Answers, height: Height) -> Bool {
  answers.compared_file is not none
    or answers.old_heights.field(height) != answers.prefilled.old_heights.field(height)
}

spec fn owns_missing_width(answers: Answers) -> Bool {
  answers.compared_file is not none or answers.missing_width != answers.prefilled.missing_width
}

pub fn describe_font(edit answers: Answers, file: FontFile) {
  // It names the font, and touches nothing else but the two answers that it can fill in.
  claim identical(answers, Answers {
    ..old answers,
    opened_file: answers.opened_file,
    family: file.names.family,
    version: file.version,
    em: answers.em,
    old_heights: answers.old_heights,
    missing_width: answers.missing_width,
    prefilled: answers.prefilled,
  })

  // It never fills in one of her own. Nor can the next file, since that's still her own afterward.
  spec was = old answers
  claim every height: Height {
    if owns_height(was, height) {
      answers.old_heights.field(height) == was.old_heights.field(height)
        and owns_height(answers, height)
    }
  }

  claim if owns_missing_width(was) {
    answers.missing_width == was.missing_width and owns_missing_width(answers)
  }

  // It does fill in the others, unless she began on the heights before she opened a file.
  claim every height: Height {
    if not owns_height(was, height) and not has_typed_heights_first(was) {
      answers.old_heights.field(height) == typed_heights(file.font.heights).field(height)
    }
  }

  claim owns_missing_width(was) or answers.missing_width == "{file.font.missing_width}"

  answers.opened_file = file.fingerprint()
  answers.family = file.names.family
  answers.version = file.version
  answers.em = "{file.font.em}"
  if answers.compared_file is not none { return }

  refill(
    edit answers.missing_width,
    edit answers.prefilled.missing_width,
    "{file.font.missing_width}",
  )
  if has_typed_heights_first(answers) { return }

  fresh = typed_heights(file.font.heights)
  edit typed = answers.old_heights
  edit prefilled = answers.prefilled.old_heights
  refill(edit typed.ascender, edit prefilled.ascender, fresh.ascender)
  refill(edit typed.descender, edit prefilled.descender, fresh.descender)
  refill(edit typed.line_gap, edit prefilled.line_gap, fresh.line_gap)
}

// No file has filled any in, so the three are hers as a set.
fn has_typed_heights_first(answers: Answers) -> Bool {
  answers.prefilled.old_heights == TypedHeights {} and answers.old_heights != TypedHeights {}
}

// If the answer is hers, both are left, so that it can't come to match what some file has.
fn refill(edit answer: Text, edit prefilled: Text, fresh: Str) {
  if answer != prefilled { return }

  answer = fresh
  prefilled = fresh
}

pub fn type_old_height(edit answers: Answers, height: Height, text: Str) {
  claim answers.old_heights.field(height) == text and (text == "" or owns_height(answers, height))
  claim every other: Height {
    other == height or owns_height(answers, other) == owns_height(old answers, other)
  }

  type_over(
    edit answers.old_heights.field(height),
    edit answers.prefilled.old_heights.field(height),
    text,
  )
}

pub fn type_missing_width(edit answers: Answers, text: Str) {
  claim answers.missing_width == text and (text == "" or owns_missing_width(answers))

  type_over(edit answers.missing_width, edit answers.prefilled.missing_width, text)
}

// What she types is hers, even if the file had filled in the same.
fn type_over(edit answer: Text, edit prefilled: Text, text: Str) {
  answer = text
  if prefilled == text { prefilled = "" }
}

// The answers and the file are saved apart, so the file may be left from before. Answers that an
// earlier page saved don't say which was `opened`.
pub fn last_opened(opened: u32?, saved: FontFile?) -> FontFile? {
  claim (result is not none)
    == (saved is some(file) and (opened is none or opened == file.fingerprint()))
  claim result is none or identical(result, saved)

  file = try saved
  if opened is some(fingerprint) and fingerprint != file.fingerprint() { return none }
  file
}

// All that there is to say before a comparison. What the files can't tell, such as who the
// customers are, is kept from the `earlier` answers.
pub fn blank_answers(earlier: Answers, old_file: FontFile) -> Answers {
  var answers = Answers {
    genre: earlier.genre,
    own_text: earlier.own_text,
    delivery: earlier.delivery,
    example_choice: none,
  }

  describe_font(edit answers, old_file)
  answers
}

pub spec fn are_written(heights: Heights, typed: TypedHeights) -> Bool {
  typed.ascender == "{heights.ascender}"
    and typed.descender == "{-heights.descender}"
    and typed.line_gap == "{heights.line_gap}"
}

pub fn typed_heights(heights: Heights) -> TypedHeights {
  claim are_written(heights, result)

  TypedHeights {
    ascender: "{heights.ascender}",
    descender: "{-heights.descender}",
    line_gap: "{heights.line_gap}",
  }
}

// The old measurement that the file gave goes with the characters that it was for.
pub fn retype_char(edit answers: Answers, row_id: Int, cell: Cell, text: Str, font: Font) {
  for edit row in answers.rows {
    if row.id != row_id { continue }

    if filled_in(row, font) == row.before { row.before = "" }
    row.cell(cell) = text
    if filled_in(row, font) is some(units) { row.before = units }
  }
}

fn filled_in(row: Row, font: Font) -> Text? {
  var chars: List<Char> = [try read_char(row.first)]
  if row.topic == :pairs { chars.push(try read_char(row.second)) }
  "{try old_value(font, chars)}"
}

// A character's width or a pair's spacing, if that was read from the file.
fn old_value(font: Font, chars: [Char]) -> Int? {
  match chars {
    [char] if font.has(char) => font.advance(char)
    [left, right] if chars.all(is_kerning_read) => font.kern(left, right)
    else => none
  }
}

// The file has its characters, and its old measurement if that was read.
pub spec fn agrees_with(font: Font, change: Change) -> Bool {
  match change {
    :width(char, before, _) | :removal(char, before) => font.widths.get(char) == before
    :spacing(pair, before, _) => font.widths.has(pair.left)
      and font.widths.has(pair.right)
      and (if is_kerning_read(pair.left) and is_kerning_read(pair.right) {
        font.kern(pair.left, pair.right) == before
      })
    :heights(_, _) | :unmeasured => true
  }
}

// An example would be untrue if it rested on an old measurement that customers don't have.
pub fn check_against(font: Font, change: Change) fails Mistake {
  claim succeeds == agrees_with(font, change)

  chars = change.chars()
  if chars.first_where(char => not font.has(char)) is some(char) {
    fail Mistake { message: "The old file has no {spell(char)}." }
  }

  typed: Int = match change {
    :width(_, before, _) | :removal(_, before) => before
    :spacing(_, before, _) => before
    :heights(_, _) | :unmeasured => return
  }

  if old_value(font, chars) is some(units) and units != typed {
    fail Mistake { message: "In the old file, this is {units} and not {typed}." }
  }
}
