// Uses the released font's file to fill in old measurements, and to check those that she types.
import ../advice/release { Change }
import ../opentype/font_file { FontFile }
import ../opentype/kerning { is_kerning_read }
import ../setting/font { Font, Heights }
import ./answers { Answers, Row, TypedHeights }
import ./fields { Mistake }
import ./spelling { read_char, spell }

pub fn describe_font(edit answers: Answers, file: FontFile) {
  // It names the font, and touches nothing else but the two answers that it can fill in.
  claim identical(answers, Answers {
    ..old answers,
    opened_file: answers.opened_file,
    family: file.family,
    version: file.version,
    em: answers.em,
    old_heights: answers.old_heights,
    missing_width: answers.missing_width,
  })

  // It never fills in one that she has typed.
  claim if (old answers).opened_file is none {
    ((old answers).old_heights == TypedHeights {} or answers.old_heights == old answers.old_heights)
      and ((old answers).missing_width == "" or answers.missing_width == old answers.missing_width)
  }

  answers.opened_file = file.fingerprint()
  answers.family = file.family
  answers.version = file.version
  answers.em = "{file.font.em}"
  answers.missing_width = "{file.font.missing_width}"

  // After a comparison, the old heights have to stay in the set that the new ones go with.
  compared = if answers.height_source is some(source) {
    file.metrics.measure(source.before)
  } else {
    none
  }

  if compared is none { answers.height_source = none }
  answers.old_heights = typed_heights(compared else file.font.heights)
}

pub spec fn are_written(heights: Heights, typed: TypedHeights) -> Bool {
  typed.ascender == "{heights.ascender}"
    and typed.descender == "{-heights.descender}"
    and typed.line_gap == "{heights.line_gap}"
}

pub fn typed_heights(heights: Heights) -> TypedHeights {
  claim are_written(heights, result)

  TypedHeights {
    ascender: "{heights.ascender}",
    descender: "{-heights.descender}",
    line_gap: "{heights.line_gap}",
  }
}

pub fn fill_in_old_value(edit answers: Answers, row_id: Int, font: Font) {
  for edit row in answers.rows {
    if row.id == row_id and chars_in(row) is some(chars) and old_value(font, chars) is some(units) {
      row.before = "{units}"
    }
  }
}

fn chars_in(row: Row) -> List<Char>? {
  first = try read_char(row.first)
  if row.topic == :pairs { [first, try read_char(row.second)] } else { [first] }
}

// A character's width or a pair's spacing, if that was read from the file.
fn old_value(font: Font, chars: [Char]) -> Int? {
  match chars {
    [char] if font.has(char) => font.advance(char)
    [left, right] if chars.all(is_kerning_read) => font.kern(left, right)
    else => none
  }
}

// The file has its characters, and its old measurement if that was read.
pub spec fn agrees_with(font: Font, change: Change) -> Bool {
  match change {
    :width(char, before, _) | :removal(char, before) => font.widths.get(char) == before
    :spacing(pair, before, _) => font.widths.has(pair.left)
      and font.widths.has(pair.right)
      and (if is_kerning_read(pair.left) and is_kerning_read(pair.right) {
        font.kern(pair.left, pair.right) == before
      })
    :heights(_, _) | :unmeasured => true
  }
}

// An example would be untrue if it rested on an old measurement that customers don't have.
pub fn check_against(font: Font, change: Change) fails Mistake {
  claim succeeds == agrees_with(font, change)

  chars = change.chars()
  if chars.first_where(char => not font.has(char)) is some(char) {
    fail Mistake { message: "The old file has no {spell(char)}." }
  }

  typed: Int = match change {
    :width(_, before, _) | :removal(_, before) => before
    :spacing(_, before, _) => before
    :heights(_, _) | :unmeasured => return
  }

  if old_value(font, chars) is some(units) and units != typed {
    fail Mistake { message: "In the old file, this is {units} and not {typed}." }
  }
}
