// Fills in a row's old measurement from the old file, and checks one that she types.
import ../advice/release { Change }
import ../opentype/kerning { is_kerning_read }
import ../setting/font { Font }
import ./answers { Answers, Cell, Row }
import ./fields { Mistake }
import ./spelling { read_char, spell }

// The old measurement that the file gave goes with the characters that it was for.
pub fn retype_char(edit answers: Answers, row_id: Int, cell: Cell, text: Str, font: Font) {
  for edit row in answers.rows {
    if row.id != row_id { continue }

    if filled_in(row, font) == row.before { row.before = "" }
    row.cell(cell) = text
    if filled_in(row, font) is some(units) { row.before = units }
  }
}

fn filled_in(row: Row, font: Font) -> Text? {
  var chars: List<Char> = [try read_char(row.first)]
  if row.topic == :pairs { chars.push(try read_char(row.second)) }
  "{try old_value(font, chars)}"
}

// A character's width or a pair's spacing, if that was read from the file.
fn old_value(font: Font, chars: [Char]) -> Int? {
  match chars {
    [char] if font.has(char) => font.advance(char)
    [left, right] if chars.all(is_kerning_read) => font.kern(left, right)
    else => none
  }
}

// The file has its characters, and its old measurement if that was read.
pub spec fn agrees_with(font: Font, change: Change) -> Bool {
  match change {
    :width(char, before, _) | :removal(char, before) => font.widths.get(char) == before
    :spacing(pair, before, _) => font.widths.has(pair.left)
      and font.widths.has(pair.right)
      and (if is_kerning_read(pair.left) and is_kerning_read(pair.right) {
        font.kern(pair.left, pair.right) == before
      })
    :heights(_, _) | :unmeasured => true
  }
}

// An example would be untrue if it rested on an old measurement that customers don't have.
pub fn check_against(font: Font, change: Change) fails Mistake {
  claim succeeds == agrees_with(font, change)

  chars = change.chars()
  if chars.first_where(char => not font.has(char)) is some(char) {
    fail Mistake { message: "The old file has no {spell(char)}." }
  }

  typed: Int = match change {
    :width(_, before, _) | :removal(_, before) => before
    :spacing(_, before, _) => before
    :heights(_, _) | :unmeasured => return
  }

  if old_value(font, chars) is some(units) and units != typed {
    fail Mistake { message: "In the old file, this is {units} and not {typed}." }
  }
}
