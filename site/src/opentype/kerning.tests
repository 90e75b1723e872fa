import ../setting/paragraph { chars_of }
import ./font_file { read_font_file }
import ./made_fonts { glyph, quay_with, words }

fn kerns(file: [u8], pairs: [Str]) -> List<Int> {
  font = read_font_file(file).font
  pairs.map(pair => Int(font.kern(chars_of(pair)[0], chars_of(pair)[1])))
}

// One lookup with two subtables. The first has the exceptions "Ta" and "Tb", whose values begin
// with a placement. The second kerns T and U against the class of a, b and c.
fn gpos(is_extension: Bool) -> List<u8> {
  scripts = concat([words([1]), "latn", words([8, 4, 0, 0, 0xffff, 1, 0])])
  features = concat([words([1]), "kern", words([8, 0, 1, 0])])
  listed =
    words([1, 12, 5, 0, 1, 18, 1, 1, glyph('T')]) + words([2, glyph('a'), 7, -10, glyph('b'), 7, 0])
  classes = words([2, 24, 4, 0, 34, 42, 2, 2, 0, -80, 0, -30])
    + words([2, 1, glyph('T'), glyph('U'), 0])
    + words([1, glyph('U'), 1, 1])
    + words([2, 1, glyph('a'), glyph('c'), 1])
  lookup = if is_extension {
    words([9, 0, 2, 10, 18, 1, 2, 0, 16, 1, 2, 0, 8 + listed.size])
  } else {
    words([2, 0, 2, 10, 10 + listed.size])
  }

  header = words([1, 0, 10, 10 + scripts.size, 10 + scripts.size + features.size])
  header + scripts + features + words([1, 4]) + lookup + listed + classes
}

test "classes are kerned, and an exception overrides them even if it's 0" {
  file = quay_with("GPOS", gpos(each(false, true)))
  expect kerns(file, ["Ta", "Tb", "Tc", "Td", "Ua", "Va", "aT"]) == [-10, 0, -80, 0, -30, 0, 0]
}

test "a font without GPOS is kerned by its kern table" {
  file = quay_with("kern", words([0, 1, 0, 20, 1, 1, 0, 0, 0, glyph('A'), glyph('V'), -120]))
  expect kerns(file, ["AV", "VA"]) == [-120, 0]
}

test "damaged kerning never causes a panic" (damage: List<(u8, u8)>) {
  var bytes = gpos(false)
  for (at, byte) in damage { bytes[at % bytes.size] = byte }
  _ = read_font_file(quay_with("GPOS", bytes)) catch _ { return }
}
