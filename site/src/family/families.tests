// Families for the tests. Their fonts are made up, but measure as Liberation Serif 1.070 does.
import ../interview/interview { Interview }
import ../opentype/designs { Design, Drawing }
import ../opentype/font_file { read_font_file }
import ../opentype/made_fonts { name_table, words }
import ../opentype/real_fonts { by_harfbuzz }
import ./choosing { PickedFile, new_side, old_side }
import ./family { Family }
import ./opening { by_file_key, compare_sides, compare_styles }

pub fn liberation(style: Str) -> Design {
  measured = by_harfbuzz("liberation-serif-{style.replace(" ", "").lower_ascii()}")
  glyphs = [Drawing { char: none, width: 1593 }]
    + measured.widths.map((char, width) => Drawing { char, width })
  numbers = Map.of(List.filled_by(glyphs.size, at => at), at => (glyphs[at].char, at))
  pairs =
    measured.kerning.map((pair, units) => words([numbers[pair.left], numbers[pair.right], units]))
  kern = words([0, 1, 0, 14 + 6 * pairs.size, 1, pairs.size, 0, 0, 0]) + pairs.flat_map(it => it)

  Design {
    glyphs,
    family: "Liberation Serif",
    style,
    thousandths: 1070,
    is_bold_or_italic: style != "Regular",
    more_tables: Map.of_pairs([("kern", kern)]),
  }
}

pub fn widened(style: Str, char: Char, before: Int, after: Int) -> Design {
  var design = liberation(style)
  if design.glyph(char).width != before { panic("it isn't that wide") }
  design.glyph(char).width = after
  design
}

pub fn redrawn(style: Str) -> Design {
  var design = liberation(style)
  design.glyph('g').size += 1
  design
}

pub fn four_styles() -> List<Design> {
  ["Regular", "Italic", "Bold", "Bold Italic"].map(style => liberation(style))
}

// A redrawn g in Regular, a much wider e in Bold, and a Q that's one unit wider in Bold Italic.
pub fn bolder_e() -> List<Design> {
  [
    widened("Bold Italic", 'Q', 1479, 1480),
    redrawn("Regular"),
    widened("Bold", 'e', 909, 1009),
    liberation("Italic"),
  ]
}

// A somewhat wider e in Regular and in Italic.
pub fn roomier_e() -> List<Design> {
  [
    widened("Regular", 'e', 909, 949),
    widened("Italic", 'e', 909, 929),
    liberation("Bold"),
    liberation("Bold Italic"),
  ]
}

pub fn picked(designs: [Design]) -> List<PickedFile> {
  designs.map(design => PickedFile { file_name: "a.ttf", font_file: read_font_file(design.file()) })
}

// The interview and the family, just after a comparison.
pub fn compared(old_designs: [Design], new_designs: [Design]) -> (Interview, Family) {
  (old_picked, new_picked) = (picked(old_designs), picked(new_designs))
  before = old_side(old_picked, none)
  after = new_side(new_picked, before)
  interview = compare_sides(Interview {}, before, after)
  old_files = by_file_key(old_picked, before)
  answers = compare_styles(interview, old_files, by_file_key(new_picked, after))
  (interview, Family { roster: interview.roster else panic("no roster"), old_files, answers })
}

// Its name table has just these names, each with its ID.
pub fn named(take design: Design, names: [(Int, Str)]) -> Design {
  design.more_tables["name"] = name_table(names)
  design
}

pub fn with_postscript_name(design: Design, name: Str) -> Design {
  named(design, [(1, design.family), (2, design.style), (6, name)])
}
