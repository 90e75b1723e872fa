import ../opentype/font_file { read_font_file }
import ../opentype/made_fonts { file_of, quay, quay_with, words }
import ../setting/fixtures { small_font }
import ../setting/font { Pair }
import ./assessment { assess }

fn topics_for(new_bytes: [u8], old_bytes: [u8] = file_of(quay())) -> List<Topic> {
  compare_files(Answers {}, read_font_file(old_bytes), read_font_file(new_bytes)).topics
}

test "each kind of difference ticks its topic" {
  expect topics_for(file_of(quay())) == []
  expect topics_for(quay_with(each("glyf", "CFF "), "curves")) == [:shapes]
  expect topics_for(file_of(quay(e_width: 601))) == [:widths]
  expect topics_for(file_of(quay(last_char: 'z'))) == [:removals]
  expect topics_for(file_of(quay()), file_of(quay(last_char: 'z'))) == [:additions]
}

test "a difference that has no row is still noticed" {
  var wider_notdef = quay()
  wider_notdef["hmtx"][1] += 1
  expect topics_for(file_of(wider_notdef)) == [:other]
  expect topics_for(quay_with(each("GSUB", "HVAR"), "rules")) == [:other]
  expect topics_for(quay_with("OS/2", words(List.filled(39, 1)))) == [:other]
}

const few_chars = ['a', 'b', ' ', '\u{a0}', '\u{301}', '\u{212b}']

fn file_with(widths: [(u8, u16)], kerns: [(u8, u8, i16)], line_gap: u8) -> FontFile {
  var font = Font { ..small_font(), widths: Map(), kerning: Map() }
  font.heights.line_gap = line_gap
  for (char, width) in widths { font.widths[few_chars[char % 6]] = width }
  for (left, right, units) in kerns {
    font.kerning[Pair { left: few_chars[left % 6], right: few_chars[right % 6] }] = units
  }

  FontFile { family: "Quay", version: "1.000", font, outline_sum: 0, layout_sum: 0 }
}

test "the answers rebuild the new font from the old" (
  old_widths: List<(u8, u16)>,
  new_widths: List<(u8, u16)>,
  old_kerns: List<(u8, u8, i16)>,
  new_kerns: List<(u8, u8, i16)>,
  line_gap: u8,
) {
  before = file_with(old_widths, old_kerns, 0)
  after = FontFile { ..file_with(new_widths, new_kerns, line_gap), outline_sum: 1 }
  assessment = assess(compare_files(Answers {}, before, after), before.font)
  rebuilt = assessment.release.after

  expect assessment.problems == [] and rebuilt.heights == after.font.heights
  expect rebuilt.widths == after.font.widths.filter((char, _) => before.font.has(char))
  for left, _ in rebuilt.widths {
    for right, _ in rebuilt.widths {
      expect rebuilt.kern(left, right) == after.font.kern(left, right)
    }
  }
}
